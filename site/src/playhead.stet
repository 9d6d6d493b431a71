// Where someone is looking: a frame, a track, and the part of the film that the timeline shows.
// The list can change at any keystroke, so what was asked for is fitted to the film as it is now.
import ./playback
import ./session
import ./spans { Span }
import ./tracks { Track }
import ./viewport

// A place is shown with at most this many times its own length around it.
const widest_view_of_a_place = 120

pub var is_playing = false
var wanted_frame = 0
var wanted_track = Track.picture
var wanted_window: Span? = none
var unpanned = 0.0

// The timeline isn't drawn without a film, so nobody sees this stand-in.
pub live film = session.film else Span { start: 0, end: 1 }
pub live frame = @wanted_frame.clamp(@film.start, @film.end - 1)

pub live window = if @wanted_window is some(wanted) {
  viewport.fit(wanted.start, wanted.size(), @film)
} else {
  @film
}

pub live track = if session.lanes.any(lane => lane.track == @wanted_track) {
  @wanted_track
} else {
  session.lanes.first()?.track else :picture
}

// Where shots overlap, this is the one that's later in the list.
pub live shot = session.placed.last_where(cut => cut.shows(@track, @frame))

// The old place means nothing in another list, or at another rate.
task start_over {
  restart on session.rate, session.lists_opened

  (@wanted_frame, @wanted_track, @wanted_window) = (0, :picture, none)
  @is_playing = false
}

pub fn go_to(target: Int) {
  @wanted_frame = target.clamp(@film.start, @film.end - 1)
  show(viewport.bring_into_view(@window, @frame, @film))
}

pub fn choose_track(chosen: Track) { @wanted_track = chosen }

pub fn zoom(scale: F64, anchor: Int) {
  // A pinch comes in small steps, which rounding to the nearest frame would lose.
  exact = F64(@window.size()) / scale
  size = (if scale > 1.0 { exact.floor() } else { exact.ceil() }).to_int_clamped(1, @film.size())
  show(viewport.zoom(@window, size, anchor, @film))
}

// Moves the window by some share of its width. Parts of a frame are saved up for the next time.
pub fn pan(share: F64) {
  exact = @unpanned + share * F64(@window.size())
  frames = exact.round().to_int_clamped(-@film.size(), @film.size())
  @unpanned = exact - exact.round()
  show(viewport.fit(@window.start + frames, @window.size(), @film))
}

// A timeline that shows the whole film goes on doing so as the film grows.
pub fn show(part: Span) {
  @wanted_window = if part == @film { none } else { part }
}

pub fn step(frames: Int) {
  @is_playing = false
  go_to(@frame + frames)
}

pub fn go_to_next_edit() {
  points = playback.edit_points(session.placed, @track)
  step((points.first_where(point => point > @frame) else @film.end) - @frame)
}

pub fn go_to_previous_edit() {
  points = playback.edit_points(session.placed, @track)
  step((points.last_where(point => point < @frame) else @film.start) - @frame)
}

// Goes to the start of some frames, and zooms in if they'd be too narrow to see.
pub fn inspect(place: Span, on: Track) {
  choose_track(on)
  step(place.start - @frame)
  size = max(place.size(), 1) * widest_view_of_a_place
  if @window.size() > size { show(viewport.fit(place.start - size / 2, size, @film)) }
  Window.scroll_into_view("bench")
}

pub fn toggle_playing() {
  if not @is_playing and @frame == @film.end - 1 { go_to(@film.start) }
  @is_playing = not @is_playing
}

task play {
  run while @is_playing

  var last_time = await Window.next_frame(), owed = 0.0
  while @frame < @film.end - 1 {
    now = await Window.next_frame()

    // A hidden tab isn't drawn, and shouldn't come back to find that the film has run on.
    owed += min(now - last_time, 250.0) * F64(session.rate.per_second) / 1000.0
    last_time = now
    frames = owed.floor().to_int_clamped(0, 1000)
    owed -= F64(frames)
    if frames > 0 { go_to(@frame + frames) }
  }

  @is_playing = false
}
