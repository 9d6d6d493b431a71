// Where someone is looking: a frame, a track, and the part of the film that the timeline shows.
// The list can change at any keystroke, so what was asked for is fitted to the film as it is now.
import ./session
import ./spans { Span }
import ./tracks { Track }
import ./viewport

var wanted_frame = 0
var wanted_track = Track.picture
var wanted_window: Span? = none

// The timeline isn't drawn without a film, so nobody sees this stand-in.
pub live film = session.film else Span { start: 0, end: 1 }
pub live frame = @wanted_frame.clamp(@film.start, @film.end - 1)

pub live window = if @wanted_window is some(wanted) {
  viewport.fit(wanted.start, wanted.size(), @film)
} else {
  @film
}

pub live track = if session.checked.any(lane => lane.track == @wanted_track) {
  @wanted_track
} else {
  session.checked.first()?.track else :picture
}

// Where shots overlap, this is the one that's later in the list.
pub live shot = session.placed.last_where(cut => cut.shows(@track, @frame))

// Frames are numbered differently at another rate, so the old place means nothing.
task start_over {
  restart on session.rate

  (@wanted_frame, @wanted_track, @wanted_window) = (0, :picture, none)
}

pub fn go_to(target: Int) {
  @wanted_frame = target.clamp(@film.start, @film.end - 1)
  show(viewport.bring_into_view(@window, @frame, @film))
}

pub fn choose_track(chosen: Track) { @wanted_track = chosen }

pub fn zoom(scale: F64, anchor: Int) {
  size = (F64(@window.size()) / scale).round().to_int_clamped(1, @film.size())
  show(viewport.zoom(@window, size, anchor, @film))
}

pub fn pan(frames: Int) {
  show(viewport.fit(@window.start + frames, @window.size(), @film))
}

// A timeline that shows the whole film goes on doing so as the film grows.
pub fn show(part: Span) {
  @wanted_window = if part == @film { none } else { part }
}
