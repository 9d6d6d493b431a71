// Works out which frames of its reel one cut relies on.
import ./cuts { Cut }
import ./event { Speed }
import ./spans { Span, covers }
import ./timing

// Spare frames to keep on each side of a shot, so that it can still be trimmed.
pub type Handles = u16

// The frames are counted from midnight, so a shot that crosses it gives two spans.
pub fn needed(cut: Cut, handles: Handles) -> List<Span> {
  spec day = cut.timing.source_rate.per_day()

  claim every frame: Int { covers(result, frame) == needs(cut, handles, frame) }

  // Whatever else the cut needs, no frame that its row lists is ever left out.
  claim if cut.timing.source is some(source) {
    every frame in source.start..source.end { covers(result, frame % day) }
  }

  // A shot at normal speed needs its own frames, its tail and its handles, and no others.
  claim if cut.event.speed is none and cut.timing.source is some(source) {
    spec end = source.end + cut.tail
    if end + handles <= day {
      every frame: Int {
        covers(result, frame)
          == (source.start < end and max(0, source.start - handles) <= frame < end + handles)
      }
    }
  }

  source = cut.timing.source else return []
  rate = cut.timing.source_rate
  if cut.event.speed is some(speed) {
    listed = within_day(widen(source, handles), rate.per_day())
    played = played_at(speed, cut) else return listed
    return spans.merge(listed + within_day(widen(played, handles), rate.per_day()))
  }

  with_tail = Span { start: source.start, end: source.end + cut.tail }
  within_day(widen(with_tail, handles), rate.per_day())
}

// Whether a cut relies on a frame of its reel's day. At normal speed, it needs the frames that its
// row lists and its tail. With a speed change, it needs those that it lists and those that it
// plays.
pub spec fn needs(cut: Cut, handles: Handles, frame: Int) -> Bool {
  source = cut.timing.source else return false
  rate = cut.timing.source_rate
  day = rate.per_day()
  listed = source.end - source.start
  speed =
    cut.event.speed else return is_in_run(frame, source.start, listed + cut.tail, handles, day)
  if is_in_run(frame, source.start, listed, handles, day) { return true }

  entry = speed.entry.label.frame(rate) else return false
  record = cut.timing.record else return false
  played = timing.frames_played(record.end - record.start + cut.tail, speed, rate)
  first = if speed.thousandths < 0 { (entry + 1 - played).floor_mod(day) } else { entry }
  is_in_run(frame, first, played, handles, day)
}

pub proof fn listed_frames_are_needed(cut: Cut, handles: Handles) {
  claim if cut.timing.source is some(source) {
    every frame in source.start..source.end {
      needs(cut, handles, frame % cut.timing.source_rate.per_day())
    }
  }
}

// A run of frames, with its handles, carries on past midnight into the start of the day.
spec fn is_in_run(frame: Int, first: Int, size: Int, handles: Handles, day: Int) -> Bool {
  end = first + size + handles
  size > 0 and 0 <= frame < day and (first - handles <= frame < end or frame + day < end)
}

// The frames that a speed change passes over, which may go beyond those that its row lists.
fn played_at(speed: Speed, cut: Cut) -> Span? {
  claim if result is some(span) { span.start >= 0 }

  rate = cut.timing.source_rate
  entry = try speed.entry.label.frame(rate)
  frames = timing.source_frames((try cut.timing.record).size() + cut.tail, speed, rate)
  if speed.thousandths < 0 {
    start = (entry + 1 - frames).floor_mod(rate.per_day())
    Span { start, end: start + frames }
  } else {
    Span { start: entry, end: entry + frames }
  }
}

// Many files start at 00:00:00:00, so a handle stops there and doesn't reach back into yesterday.
fn widen(span: Span, handles: Handles) -> Span {
  if span.size() == 0 { return span }
  Span { start: max(0, span.start - handles), end: span.end + handles }
}

fn within_day(span: Span, day: Int) -> List<Span> {
  if span.end <= day { return [span] }
  if span.size() >= day { return [Span { start: 0, end: day }] }
  [Span { start: span.start, end: day }, Span { start: 0, end: span.end - day }]
}
