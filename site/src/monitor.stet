// Stands in for a viewer. There's no video, so it shows which frame of which reel would be there.
import ./colors
import ./playback { Layer }
import ./playhead
import ./session

pub view Monitor() {
  live layers = playback.layers(session.placed, playhead.track, playhead.frame)
  live lane = session.lanes.first_where(one => one.track == playhead.track)
  live is_overlap = @lane?.overlaps.any(span => span.has(playhead.frame)) else false
  live sweep = 360 * (session.rate.label(playhead.frame).frames + 1) / session.rate.per_second

  <div class="monitor" role="group" aria-label="At the playhead">
    for layer in @layers {
      <div
        class="picture"
        class.is-black={layer.cut.event.is_black()}
        style.--hue={colors.hue(layer.cut.event.reel)}
        style.opacity={layer.opacity(playhead.frame)}
      ></div>
    }
    <div class="leader" style.--sweep="{@sweep}deg"></div>
    <div class="captions" class.is-shared={@layers.size > 1}>
      for layer in @layers { <Caption layer={layer}/> }
      if @layers.is_empty() {
        <p class="nothing" class.is-gap={playhead.track == :picture}>
          "Nothing on {playhead.track.title()}"
        </p>
      }
    </div>
    if @is_overlap { <span class="flag">"Overlap"</span> }
  </div>
}

view Caption(layer: Layer) {
  <p class="caption">
    <b>{layer.cut.event.reel}</b>
    <span class="burn-in">
      if layer.source_frame is some(frame) {
        {layer.cut.timing.source_rate.timecode(frame)}
      } else {
        "Unknown frame"
      }
    </span>
    <small>{layer.cut.event.clip}</small>
  </p>
}
