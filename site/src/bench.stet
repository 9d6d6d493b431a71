// The timeline, with its monitor and its controls.
import icons { Icon }
import ./anatomy { Anatomy }
import ./monitor { Monitor }
import ./playhead
import ./session
import ./timeline { Timeline }
import ./viewport

pub view Bench() {
  <section
    id="bench"
    class="bench dark"
    aria-label="Timeline"
    tabindex="0"
    on.keydown={press(event)}
  >
    <Monitor/>
    <div class="deck">
      <div class="controls">
        <output class="clock" aria-label="Record timecode" aria-live="off">
          {session.rate.timecode(playhead.frame)}
        </output>
        <Transport/>
        <Legend/>
        <ZoomButtons/>
      </div>
      <Timeline/>
      <Overview/>
    </div>
    <Anatomy/>
  </section>
}

fn press(event: KeyEvent) {
  if event.ctrl or event.meta or event.alt { return }
  stride = if event.shift { session.rate.per_second } else { 1 }
  match event.key {
    "ArrowLeft" => playhead.step(-stride)
    "ArrowRight" => playhead.step(stride)
    "ArrowUp" => playhead.go_to_previous_edit()
    "ArrowDown" => playhead.go_to_next_edit()
    "+" | "=" => zoom_at_playhead(2.0)
    "-" => zoom_at_playhead(0.5)
    // On a button, Space has to press that button.
    " " if event.target_is_self => playhead.toggle_playing()
    else => return
  }

  event.prevent_default()
}

view Transport() {
  <div class="buttons">
    <Control name="Previous edit" data-tip-keys="↑" on.click={playhead.go_to_previous_edit()}>
      <Icon name={icons.skip_back}/>
    </Control>
    <Control name="Back one frame" data-tip-keys="←" on.click={playhead.step(-1)}>
      <Icon name={icons.chevron_left}/>
    </Control>
    <Control
      name={if playhead.is_playing { "Pause" } else { "Play" }}
      data-tip-keys="Space"
      on.click={playhead.toggle_playing()}
    >
      <Icon name={if playhead.is_playing { icons.pause } else { icons.play }}/>
    </Control>
    <Control name="Forward one frame" data-tip-keys="→" on.click={playhead.step(1)}>
      <Icon name={icons.chevron_right}/>
    </Control>
    <Control name="Next edit" data-tip-keys="↓" on.click={playhead.go_to_next_edit()}>
      <Icon name={icons.skip_forward}/>
    </Control>
  </div>
}

// A slider for the whole film, over a band that shows which part is on the timeline.
view Overview() {
  live from = viewport.percent(playhead.window.start, playhead.film)
  live to = viewport.percent(playhead.window.end, playhead.film)

  <input
    class="overview"
    type="range"
    aria-label="Playhead"
    aria-valuetext={session.rate.timecode(playhead.frame)}
    min="0"
    max={playhead.film.size() - 1}
    value={playhead.frame - playhead.film.start}
    on.input={playhead.go_to(playhead.film.start + value)}
    style.--from="{@from}%"
    style.--to="{@to}%"
  />
}

view Legend() {
  <ul class="legend" aria-label="Key to the timeline">
    <li class="is-gap">"Gap"</li>
    <li class="is-overlap">"Overlap"</li>
    <li class="is-flawed">"Faulty row"</li>
  </ul>
}

view ZoomButtons() {
  live shows_all = playhead.window == playhead.film

  <div class="buttons">
    <Control name="Zoom out" disabled={@shows_all} on.click={zoom_at_playhead(0.5)}>
      <Icon name={icons.zoom_out}/>
    </Control>
    <Control
      name="Zoom in"
      disabled={playhead.window.size() <= viewport.fewest_frames}
      on.click={zoom_at_playhead(2.0)}
    >
      <Icon name={icons.zoom_in}/>
    </Control>
    <Control
      name="Show the whole film"
      disabled={@shows_all}
      on.click={playhead.show(playhead.film)}
    >
      <Icon name={icons.maximize}/>
    </Control>
  </div>
}

// The playhead may have been panned out of view, so this goes back to it first.
fn zoom_at_playhead(scale: F64) {
  playhead.go_to(playhead.frame)
  playhead.zoom(scale, playhead.frame)
}

view Control(name: Str, children: view(), ...button) {
  <button class="ghost icon small" aria-label={name} data-tip={name} ...>children()</button>
}
