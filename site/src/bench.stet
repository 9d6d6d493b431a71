// The timeline, with its controls.
import icons { Icon }
import ./playhead
import ./session
import ./timeline { Timeline }
import ./viewport

pub view Bench() {
  <section class="bench dark" aria-label="Timeline">
    <div class="deck">
      <div class="controls">
        <output class="clock" aria-label="Record timecode" aria-live="off">
          {session.rate.timecode(playhead.frame)}
        </output>
        <Legend/>
        <ZoomButtons/>
      </div>
      <Timeline/>
    </div>
  </section>
}

view Legend() {
  <ul class="legend" aria-label="Key to the timeline">
    <li class="is-gap">"Gap"</li>
    <li class="is-overlap">"Overlap"</li>
    <li class="is-flawed">"Faulty row"</li>
  </ul>
}

view ZoomButtons() {
  live shows_all = playhead.window == playhead.film

  <div class="buttons">
    <Control name="Zoom out" disabled={@shows_all} on.click={zoom_at_playhead(0.5)}>
      <Icon name={icons.zoom_out}/>
    </Control>
    <Control
      name="Zoom in"
      disabled={playhead.window.size() <= viewport.fewest_frames}
      on.click={zoom_at_playhead(2.0)}
    >
      <Icon name={icons.zoom_in}/>
    </Control>
    <Control
      name="Show the whole film"
      disabled={@shows_all}
      on.click={playhead.show(playhead.film)}
    >
      <Icon name={icons.maximize}/>
    </Control>
  </div>
}

// The playhead may have been panned out of view, so this goes back to it first.
fn zoom_at_playhead(scale: F64) {
  playhead.go_to(playhead.frame)
  playhead.zoom(scale, playhead.frame)
}

view Control(name: Str, children: view(), ...button) {
  <button class="ghost icon small" aria-label={name} data-tip={name} ...>children()</button>
}
