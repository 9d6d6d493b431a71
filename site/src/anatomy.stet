// The event at the playhead, taken apart into its labeled columns.
import ./cuts { Cut }
import ./editor
import ./event { Times, Transition }
import ./explain
import ./phrases
import ./playhead
import ./session
import ./spans { Span }

pub view Anatomy() {
  live gap = session.found.first_where(finding => {
    finding.kind is :gap | :note and finding.is_at(playhead.track, playhead.frame)
  })

  <div class="anatomy">
    if playhead.shot is some(cut) {
      <Columns cut={cut}/>
    } else if @gap is some(gap) {
      <p><b>"{gap.title}."</b>" {gap.detail}"</p>
    } else {
      <p>"No event is on {playhead.track.title()} at this frame."</p>
    }
  </div>
}

view Columns(cut: Cut) {
  event = cut.event
  longest = max(cut.timing.source?.size() else 0, cut.timing.record?.size() else 0)

  <dl>
    <div>
      <dt>"Event {event.number}"</dt>
      <dd>
        <button
          class="link"
          aria-label="Edit line {event.line}"
          on.click={editor.go_to_line(event.line)}
        >
          "Line {event.line}"
        </button>
      </dd>
    </div>
    <div><dt>"Reel"</dt><dd>{event.reel}</dd></div>
    <div><dt>"Tracks"</dt><dd>{phrases.track_names(event.tracks)}</dd></div>
    <div><dt>"Transition"</dt><dd>{transition_name(event.transition)}</dd></div>
    <Side name="On the reel" times={event.source} span={cut.timing.source} longest={longest}/>
    <Side name="In the film" times={event.record} span={cut.timing.record} longest={longest}/>
    <div>
      <dt>"Durations"</dt>
      <dd class={if cut.timing.flaws.is_empty() { "is-flawless" } else { "is-flawed" }}>
        {explain.comparison(cut)}
      </dd>
    </div>
  </dl>
}

fn transition_name(transition: Transition) -> Text {
  match transition {
    :cut => "Cut"
    :dissolve(frames) => "Dissolve, {frames}f"
    :wipe(frames) => "Wipe, {frames}f"
    :key_background => "Background"
    :key => "Key"
  }
}

view Side(name: Str, times: Times, span: Span?, longest: Int) {
  <div class="side">
    <dt>
      if span is some(known) { "{name}, {phrases.frames(known.size())}" } else { {name} }
    </dt>
    <dd style.--length="{100 * (span?.size() else 0) / max(longest, 1)}%">
      "{times.start.word.text} → {times.end.word.text}"
    </dd>
  </div>
}
