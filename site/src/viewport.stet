// Which part of the film a timeline shows, and where its ruler's marks go.
import ./spans { Span }
import ./timecode { Rate }

// The timeline zooms in until it shows this many frames.
pub const fewest_frames = 24

// The window that's nearest to the one asked for, and is within the film.
pub fn fit(start: Int, size: Int, film: Span) -> Span {
  claim film.start <= result.start and result.end <= film.end
  claim result.size() >= min(fewest_frames, film.size())
  claim if size >= fewest_frames and film.start <= start and start + size <= film.end {
    result.start == start and result.end == start + size
  }

  kept_size = min(max(size, fewest_frames), film.size())
  kept_start = start.clamp(film.start, film.end - kept_size)
  Span { start: kept_start, end: kept_start + kept_size }
}

// Changes the window's size, and leaves the anchor where it is on the screen.
pub fn zoom(window: Span, size: Int, anchor: Int, film: Span) -> Span {
  kept_size = fit(window.start, size, film).size()
  fit(anchor - (anchor - window.start) * kept_size / window.size(), kept_size, film)
}

// Moves the window to a frame that it doesn't have.
pub fn bring_into_view(window: Span, frame: Int, film: Span) -> Span {
  claim if film.has(frame) { result.has(frame) }

  if window.has(frame) { return window }
  size = min(window.size(), film.size())
  fit(frame - size / 2, size, film)
}

// How far across the window a frame begins. Anything outside is at the nearer edge.
pub fn percent(frame: Int, window: Span) -> F64 {
  100.0 * F64(frame.clamp(window.start, window.end) - window.start) / F64(window.size())
}

const most_marks = 8
const round_seconds = [1, 2, 5, 10, 15, 30, 60, 120, 300, 600, 900, 1800, 3600, 7200, 21_600]

// The frames in the window that have round labels. With drop-frame those aren't evenly spaced, so
// this steps through labels, and then finds their frames.
pub fn marks(window: Span, rate: Rate) -> List<Int> {
  step = round_step(window.size().ceil_div(most_marks), rate.per_second)
  var found = List<Int>(), count = window.start / step * step
  loop {
    frame = frame_after_labels(count, rate)
    if frame >= window.end { return found }
    if frame >= window.start and found.last() != frame { found.push(frame) }
    count += step
  }
}

fn round_step(least: Int, per_second: Int) -> Int {
  for step in least..per_second {
    if per_second % step == 0 { return step }
  }

  per_second * (round_seconds.first_where(seconds => seconds * per_second >= least) else 86_400)
}

// A label that's skipped stands for the next one that isn't.
fn frame_after_labels(count: Int, rate: Rate) -> Int {
  unskipped = rate.in_mode(:non_drop)
  var label = unskipped.label(count)
  if label.fault(rate) == :skipped { label.frames = rate.skipped }
  frame = label.frame(rate) else panic("only a skipped label can be missing")
  count / unskipped.per_day() * rate.per_day() + frame
}
