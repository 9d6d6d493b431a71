// A semicolon marks a timecode as drop-frame. This finds those that are being counted as non-drop,
// which could hide a skipped label.
import ./cuts { Cut }
import ./event { Event, Times }
import ./timecode { Rate }
import ./words { Word }

// The timecode, its line, and the rate that it's being counted at.
pub data Semicolon { word: Word, line: Size, counted: Rate }

// At the wrong rate every row may have one, so this is just the first, with its cut. One in the
// film comes before any in a source.
pub fn first_miscounted(cuts: [Cut], rate: Rate) -> (Cut, Semicolon)? {
  claim (result is not none) == any cut in cuts { is_miscounted(cut, rate) }

  for cut in cuts {
    if in_times(cut.event.record, cut.event.line, rate) is some(found) { return (cut, found) }
  }

  for cut in cuts {
    if in_source(cut, rate) is some(found) { return (cut, found) }
  }

  none
}

// Only a reel's counting can hide a label, and its row shows that. But at a rate without
// drop-frame, even a semicolon in black or on an M2 line is a sign that the rate is wrong.
fn in_source(cut: Cut, rate: Rate) -> Semicolon? {
  event = cut.event
  if rate.lacks_drop_frame() {
    return in_times(event.source, event.line, rate) else in_speed(event, rate)
  }

  if event.is_black() { none } else { in_times(event.source, event.line, cut.timing.source_rate) }
}

fn in_times(times: Times, line: Size, counted: Rate) -> Semicolon? {
  if counted.is_drop() or not times.is_marked_drop() { return none }
  stamp = if times.start.is_marked_drop() { times.start } else { times.end }
  Semicolon { word: stamp.word, line, counted }
}

fn in_speed(event: Event, counted: Rate) -> Semicolon? {
  speed = try event.speed
  if not speed.entry.is_marked_drop() { return none }
  Semicolon { word: speed.entry.word, line: speed.line, counted }
}

// Whether a row has one anywhere, even in its speed change.
pub fn are_in(event: Event) -> Bool {
  event.source.is_marked_drop()
    or event.record.is_marked_drop()
    or event.speed?.entry.is_marked_drop() == true
}

pub spec fn is_miscounted(cut: Cut, rate: Rate) -> Bool {
  (source, record) = (cut.event.source.is_marked_drop(), cut.event.record.is_marked_drop())
  if rate.per_second is 24 | 25 | 48 | 50 {
    source or record or (cut.event.speed is some(speed) and speed.entry.is_marked_drop())
  } else {
    (record and not rate.is_drop())
      or (source and not cut.timing.source_rate.is_drop() and not cut.event.is_black())
  }
}
