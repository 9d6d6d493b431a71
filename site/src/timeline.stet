// Draws the cuts in order, with a row for each track.
import extra/gestures
import ./colors
import ./cuts { Cut }
import ./lanes { Lane }
import ./playhead
import ./session
import ./spans { Span }
import ./viewport

// Beyond these, the words would be cut off.
const least_percent_for_a_name = 3
const last_percent_for_a_label = 87.0

pub view Timeline() {
  var is_scrubbing = false

  <div class="timeline">
    <div class="track-names">
      for lane in session.lanes key lane.track.order() {
        <button
          class="plain"
          aria-label="Track {lane.track.title()}"
          aria-pressed={lane.track == playhead.track}
          on.click={playhead.choose_track(lane.track)}
        >
          {lane.track.title()}
        </button>
      }
    </div>
    <div
      class="tracks"
      on.pointerdown={
        @is_scrubbing = event.button == 0
        if @is_scrubbing { playhead.go_to(frame_under(event)) }
      }
      on.pointermove={if @is_scrubbing { playhead.go_to(frame_under(event)) }}
      on.pointerup={@is_scrubbing = false}
      on.pointercancel={@is_scrubbing = false}
      on.wheel={turn_wheel(event)}
    >
      <Ruler/>
      for lane in session.lanes key lane.track.order() { <TrackRow lane={lane}/> }
      <Stretch class="playhead" span={Span { start: playhead.frame, end: playhead.frame + 1 }}/>
    </div>
  </div>
}

fn frame_under(event: PointerEvent) -> Int {
  size = playhead.window.size()
  playhead.window.start + (event.x / event.width * F64(size)).floor().to_int_clamped(0, size - 1)
}

// Turning the wheel up or down is left to scroll the page.
fn turn_wheel(event: PointerEvent) {
  motion = gestures.wheel(event)
  if motion.scale != 1.0 {
    event.prevent_default()
    playhead.zoom(motion.scale, frame_under(event))
  } else if motion.dx.abs() > motion.dy.abs() {
    event.prevent_default()
    playhead.pan(-motion.dx / event.width)
  }
}

view Ruler() {
  <div class="ruler" aria-hidden="true">
    for frame in viewport.marks(playhead.window, session.rate) {
      left = viewport.percent(frame, playhead.window)
      <span style.left="{left}%">
        if left < last_percent_for_a_label { {session.rate.timecode(frame)} }
      </span>
    }
  </div>
}

view TrackRow(lane: Lane) {
  <div
    class="track"
    class.is-picture={lane.track == :picture}
    data-track={lane.track.title()}
    on.pointerdown={playhead.choose_track(lane.track)}
  >
    for position, cut in session.placed key position {
      if cut.event.tracks.has(lane.track) { <Clip cut={cut}/> }
    }
    if lane.track == :picture {
      for gap in lane.gaps key gap.start { <Stretch class="gap" span={gap}/> }
    }
    for overlap in lane.overlaps key overlap.start { <Stretch class="overlap" span={overlap}/> }
    if lane.track == playhead.track and playhead.shot?.timing.record is some(span) {
      <Stretch class="chosen" span={span}/>
    }
  </div>
}

view Clip(cut: Cut) {
  span = cut.timing.record else return
  blended = min(cut.event.transition.blended_frames(), span.size())
  percent = 100 * span.size() / playhead.window.size()

  <Stretch
    class="clip"
    class.is-sliver={percent == 0}
    class.is-black={cut.event.is_black()}
    class.is-flawed={not cut.timing.flaws.is_empty()}
    style.--hue={colors.hue(cut.event.reel)}
    span={span}
  >
    if percent >= least_percent_for_a_name {
      <b>{cut.event.reel}</b>
      <small>{cut.event.clip}</small>
    }
  </Stretch>
  if blended > 0 {
    <Stretch class="blend" span={Span { start: span.start, end: span.start + blended }}/>
  }
}

// A box over some frames, if any of them are in view.
view Stretch(span: Span, children: view() = view() {}, ...div) {
  if span.meets(playhead.window) {
    left = viewport.percent(span.start, playhead.window)
    right = viewport.percent(span.end, playhead.window)
    <div style.left="{left}%" style.width="{right - left}%" ...>children()</div>
  }
}
