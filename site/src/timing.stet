// Turns an event's four labels into frames at some rate, and compares its two durations.
import ./event { Event, Speed, Stamp, Times }
import ./spans { Span }
import ./timecode { Fault, Rate }

pub type Side = source | record

pub type Flaw =
  | bad_label(side: Side, stamp: Stamp, fault: Fault)
  | backwards(side: Side)
  | mismatch(expected: Int)

// A side is none if its labels make no span. Nothing is guessed in its place.
pub type Timing {
  pub readonly source_rate: Rate,
  pub readonly source: Span?,
  pub record: Span?,
  pub readonly flaws: List<Flaw>,
}
  claim if @source is some(span) { 0 <= span.start < @source_rate.per_day() }

pub fn Timing.has_mismatch(self) -> Bool { @flaws.any(flaw => flaw is :mismatch(_)) }

pub fn measure(event: Event, rate: Rate) -> Timing {
  claim result.source_rate == reel_rate(event, rate)
  claim result.source == source_span(event, rate) and result.record == record_span(event, rate)

  // At normal speed, durations that differ by even one frame are reported, and no others are.
  claim if event.speed is none and result.source is some(source) and result.record is some(record) {
    result.has_mismatch() == (source.end - source.start != record.end - record.start)
  }

  // A label that names no frame is always reported.
  claim every stamp in [event.source.start, event.source.end] {
    if stamp.label.fault(result.source_rate) is some(fault) {
      result.flaws.has(:bad_label(:source, stamp, fault))
    }
  }

  claim every stamp in [event.record.start, event.record.end] {
    if stamp.label.fault(rate) is some(fault) {
      result.flaws.has(:bad_label(:record, stamp, fault))
    }
  }

  claim if event.speed is some(speed)
      and speed.entry.label.fault(result.source_rate) is some(fault) {
    result.flaws.has(:bad_label(:source, speed.entry, fault))
  }

  // No other label is reported.
  claim every flaw in result.flaws {
    match flaw {
      :bad_label(:source, stamp, fault) => stamp.label.fault(result.source_rate) == fault
        and (stamp == event.source.start
          or stamp == event.source.end
          or event.speed?.entry == stamp)
      :bad_label(:record, stamp, fault) => stamp.label.fault(rate) == fault
        and (stamp == event.record.start or stamp == event.record.end)
      else => true
    }
  }

  // A row has no flaws just when it can all be measured, and its durations agree.
  claim result.flaws.all(flaw => flaw is :mismatch(_)) == is_measurable(event, rate)
  claim if result.has_mismatch() {
    result.source is some(source)
      and result.record is some(record)
      and source.size() != record.size()
  }

  source_rate = rate_of_source(event, rate)
  var flaws = List<Flaw>()
  source = read_span(source_times(event.source, event.speed), source_rate, :source, edit flaws)
  record = read_span(event.record, rate, :record, edit flaws)
  if event.speed is some(speed) {
    _ = read_frame(speed.entry, source_rate, :source, edit flaws)
  }

  if source is some(taken) and record is some(filled) {
    if not agrees(taken.size(), filled.size(), event.speed, rate) {
      flaws.push(:mismatch(source_frames(filled.size(), event.speed, rate)))
    }
  }

  Timing { source_rate, source, record, flaws }
}

// Sets aside a speed change that starts outside its row, as one does that a deleted row left
// behind. That depends on the rate, since a timecode that can't exist is neither inside nor out.
pub fn as_played(event: Event, rate: Rate) -> Event {
  claim is_as_played(result, event, rate)

  speed = event.speed else return event
  if starts_inside(speed, event.source, rate_of_source(event, rate)) != false { return event }
  Event { ..event, speed: none, stray_speeds: event.stray_speeds + [speed] }
}

// Both ends of the source count as inside. It's none if the labels make no sense at this rate.
pub fn starts_inside(speed: Speed, source: Times, rate: Rate) -> Bool? {
  var flaws = List<Flaw>()
  span = try read_span(source_times(source, speed), rate, :source, edit flaws)
  entry = try speed.entry.label.frame(rate)
  (entry - span.start).floor_mod(rate.per_day()) <= span.size()
}

// A shot in reverse is the same footage whichever of its ends is written first.
pub proof fn reverse_reads_either_way(event: Event, rate: Rate) {
  spec turned = Event {
    ..event,
    source: Times { start: event.source.end, end: event.source.start },
  }

  claim if event.speed is some(speed) and speed.thousandths < 0 {
    source_span(turned, rate) == source_span(event, rate)
  }
}

// What a row's labels mean. Claims in the other files are made in these terms, and the code above
// doesn't use them.
pub spec fn reel_rate(event: Event, rate: Rate) -> Rate {
  match event.source_mode {
    some(mode) => rate.in_mode(mode)
    none => rate
  }
}

pub spec fn source_span(event: Event, rate: Rate) -> Span? {
  is_reversed = event.speed is some(speed) and speed.thousandths < 0
  span_between(event.source, reel_rate(event, rate), is_reversed)
}

pub spec fn record_span(event: Event, rate: Rate) -> Span? {
  span_between(event.record, rate, false)
}

spec fn span_between(times: Times, rate: Rate, is_reversed: Bool) -> Span? {
  start = try times.start.label.frame(rate)
  end = try times.end.label.frame(rate)
  if is_reversed and times.start.label.hours == 0 and times.end.label.hours == 23 {
    return Span { start: end, end: start + rate.per_day() }
  }

  if start <= end { return Span { start, end } }
  if times.start.label.hours == 23 and times.end.label.hours == 0 {
    return Span { start, end: end + rate.per_day() }
  }

  if is_reversed { Span { start: end, end: start } } else { none }
}

// Both sides make a span, and any speed change starts from a frame that exists.
pub spec fn is_measurable(event: Event, rate: Rate) -> Bool {
  source_span(event, rate) is not none
    and record_span(event, rate) is not none
    and if event.speed is some(speed) { speed.entry.label.fault(reel_rate(event, rate)) is none }
}

pub spec fn is_as_played(played: Event, event: Event, rate: Rate) -> Bool {
  if event.speed is some(speed) and is_stray(event, rate) {
    played == Event { ..event, speed: none, stray_speeds: played.stray_speeds }
      and played.stray_speeds == event.stray_speeds + [speed]
  } else {
    played == event
  }
}

// The row's speed change starts before or after its source, which may run on past midnight.
pub spec fn is_stray(event: Event, rate: Rate) -> Bool {
  counted = reel_rate(event, rate)
  event.speed is some(speed)
    and speed.entry.label.frame(counted) is some(entry)
    and source_span(event, rate) is some(source)
    and (entry > source.end or (entry < source.start and entry + counted.per_day() > source.end))
}

fn rate_of_source(event: Event, rate: Rate) -> Rate {
  if event.source_mode is some(mode) { rate.in_mode(mode) } else { rate }
}

// Some systems write a shot that plays in reverse with its later timecode first.
fn source_times(source: Times, speed: Speed?) -> Times {
  Times { start, end } = source
  turned = Times { start: end, end: start }
  is_reversed = speed is some(change) and change.thousandths < 0
  is_later_first =
    crosses_midnight(turned) or (end.label < start.label and not crosses_midnight(source))
  if is_reversed and is_later_first { turned } else { source }
}

fn read_frame(stamp: Stamp, rate: Rate, side: Side, edit flaws: List<Flaw>) -> Int? {
  if stamp.label.fault(rate) is some(fault) { flaws.push(:bad_label(side, stamp, fault)) }
  stamp.label.frame(rate)
}

// A span that crosses midnight goes on counting into the next day.
fn read_span(times: Times, rate: Rate, side: Side, edit flaws: List<Flaw>) -> Span? {
  first = read_frame(times.start, rate, side, edit flaws)
  last = read_frame(times.end, rate, side, edit flaws)
  start = try first
  end = (try last) + if crosses_midnight(times) { rate.per_day() } else { 0 }
  if end < start {
    flaws.push(:backwards(side))
    return none
  }

  Span { start, end }
}

// A night shoot's clock passes midnight in mid-shot. Any other end before its start is a mistake.
fn crosses_midnight(times: Times) -> Bool {
  times.start.label.hours == 23 and times.end.label.hours == 0
}

// How many frames of source it takes to fill so many frames of the film.
pub fn source_frames(record_frames: Int, speed: Speed?, rate: Rate) -> Int {
  claim if record_frames >= 0 and speed is some(changed) {
    result == frames_played(record_frames, changed, rate)
  }

  change = speed else return record_frames
  if change.thousandths == 0 { return min(record_frames, 1) }

  // A list can give a speed and a dissolve whose product is too large for an Int.
  normal = rate.per_second * 1000
  Int((i128(record_frames) * Int(change.thousandths).abs() + normal - 1) / normal)
}

// A freeze holds one frame. At any other speed, part of a frame counts as a whole one.
pub spec fn frames_played(record_frames: Int, speed: Speed, rate: Rate) -> Int {
  if speed.thousandths == 0 { return min(record_frames, 1) }
  (record_frames * Int(speed.thousandths).abs()).ceil_div(rate.per_second * 1000)
}

// A list rounds a speed to a tenth of a frame a second, and rounds both ends of the shot, so a
// speed change can't be held to the frame. Some systems don't scale the source's duration at all.
fn agrees(source: Int, record: Int, speed: Speed?, rate: Rate) -> Bool {
  if source == record { return true }
  if speed is none { return false }
  rounding = 1 + source_frames(1, speed, rate) + record / (10 * rate.per_second)
  (source - source_frames(record, speed, rate)).abs() <= rounding
}
