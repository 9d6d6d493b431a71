// Works out which frames of its reel one cut relies on.
import ./cuts { Cut }
import ./event { Speed }
import ./spans { Span, covers }
import ./timing

// Spare frames to keep on each side of a shot, so that it can still be trimmed.
pub type Handles = u16

// The frames are counted from midnight, so a shot that crosses it gives two spans.
pub fn needed(cut: Cut, handles: Handles) -> List<Span> {
  spec day = cut.timing.source_rate.per_day()

  // Whatever else the cut needs, no frame that its row lists is ever left out.
  claim if cut.timing.source is some(source) {
    every frame in source.start..source.end { covers(result, frame % day) }
  }

  // A shot at normal speed needs its own frames, its tail and its handles, and no others.
  claim if cut.event.speed is none and cut.timing.source is some(source) {
    spec end = source.end + cut.tail
    if end + handles <= day {
      every frame: Int {
        covers(result, frame)
          == (source.start < end and max(0, source.start - handles) <= frame < end + handles)
      }
    }
  }

  source = cut.timing.source else return []
  rate = cut.timing.source_rate
  if cut.event.speed is some(speed) {
    listed = within_day(widen(source, handles), rate.per_day())
    played = played_at(speed, cut) else return listed
    return spans.merge(listed + within_day(widen(played, handles), rate.per_day()))
  }

  with_tail = Span { start: source.start, end: source.end + cut.tail }
  within_day(widen(with_tail, handles), rate.per_day())
}

// The frames that a speed change passes over, which may go beyond those that its row lists.
fn played_at(speed: Speed, cut: Cut) -> Span? {
  claim if result is some(span) { span.start >= 0 }

  rate = cut.timing.source_rate
  entry = try speed.entry.label.frame(rate)
  frames = timing.source_frames((try cut.timing.record).size() + cut.tail, speed, rate)
  if speed.thousandths < 0 {
    start = (entry + 1 - frames).floor_mod(rate.per_day())
    Span { start, end: start + frames }
  } else {
    Span { start: entry, end: entry + frames }
  }
}

// Many files start at 00:00:00:00, so a handle stops there and doesn't reach back into yesterday.
fn widen(span: Span, handles: Handles) -> Span {
  if span.size() == 0 { return span }
  Span { start: max(0, span.start - handles), end: span.end + handles }
}

fn within_day(span: Span, day: Int) -> List<Span> {
  if span.end <= day { return [span] }
  if span.size() >= day { return [Span { start: 0, end: day }] }
  [Span { start: span.start, end: day }, Span { start: 0, end: span.end - day }]
}
