// Timecode gives each frame of a day a label. Everything else in the program counts whole frames,
// and this file converts between the two.
import json { Json }

// A rate is a way of counting. 23.976 and 24 label their frames alike, so they share a row.
// `skipped` is how many labels drop-frame leaves out at the start of nine minutes in every ten.
pub table Rate | per_second: Int | skipped: Int | title: Str {
  fps24        | 24              | 0            | "23.976 / 24 fps"
  fps25        | 25              | 0            | "25 fps"
  fps30        | 30              | 0            | "29.97 / 30 non-drop"
  fps30_drop   | 30              | 2            | "29.97 drop-frame"
  fps48        | 48              | 0            | "47.952 / 48 fps"
  fps50        | 50              | 0            | "50 fps"
  fps60        | 60              | 0            | "59.94 / 60 non-drop"
  fps60_drop   | 60              | 4            | "59.94 drop-frame"
}

pub Rate is Json

pub fn Rate.is_drop(self) -> Bool { @skipped > 0 }

// Whether nothing can be counted as drop-frame at this many frames a second.
pub fn Rate.lacks_drop_frame(self) -> Bool {
  claim result == (@per_second is 24 | 25 | 48 | 50)

  not @in_mode(:drop).is_drop()
}

pub fn Rate.per_day(self) -> Int { 24 * 6 * (600 * @per_second - 9 * @skipped) }

pub type Mode = drop | non_drop

// Only 30 and 60 frames a second can be counted both ways.
pub table Rate.in_mode(self, mode: Mode) -> Rate {
  :fps30      | :drop     => :fps30_drop
  :fps60      | :drop     => :fps60_drop
  :fps30_drop | :non_drop => :fps30
  :fps60_drop | :non_drop => :fps60
  _           | _         => self
}

// A mode never changes the frames in a second, and is obeyed wherever it can be.
claim every rate: Rate {
  every mode: Mode {
    rate.in_mode(mode).per_second == rate.per_second
      and rate.in_mode(mode).is_drop() == (mode == :drop and rate.per_second is 30 | 60)
  }
}

pub type TwoDigits = Int where 0 <= it <= 99

// A label as it was written, which may not name any frame.
pub data Label { hours: TwoDigits, minutes: TwoDigits, seconds: TwoDigits, frames: TwoDigits }
Label is Ordered

// Why a label names no frame.
pub type Fault = not_a_time | frame_too_high | skipped

pub fn Label.fault(self, rate: Rate) -> Fault? {
  if @hours > 23 or @minutes > 59 or @seconds > 59 { return :not_a_time }
  if @frames >= rate.per_second { return :frame_too_high }
  if @seconds == 0 and @minutes % 10 != 0 and @frames < rate.skipped { return :skipped }
  none
}

// The number of frames between midnight and this label.
pub fn Label.frame(self, rate: Rate) -> Int? {
  claim (result is none) == (@fault(rate) is not none)
  claim if result is some(frame) { 0 <= frame < rate.per_day() }

  if @fault(rate) is not none { return none }
  minutes = @hours * 60 + @minutes
  labels = (minutes * 60 + @seconds) * rate.per_second + @frames
  labels - rate.skipped * (minutes - minutes / 10)
}

// The label of a frame. Timecode starts again at midnight.
pub fn Rate.label(self, frame: Int) -> Label {
  full_minute = 60 * @per_second
  short_minute = full_minute - @skipped
  ten_minutes = full_minute + 9 * short_minute

  in_day = frame.floor_mod(@per_day())
  in_ten = in_day % ten_minutes
  minute = if in_ten < full_minute { 0 } else { 1 + (in_ten - full_minute) / short_minute }
  in_minute = in_ten - minute * short_minute
  minutes = in_day / ten_minutes * 10 + minute

  Label {
    hours: minutes / 60,
    minutes: minutes % 60,
    seconds: in_minute / @per_second,
    frames: in_minute % @per_second,
  }
}

// Reads a label such as 01:00:10:12, or 01:00:10;12 as drop-frame is written.
pub fn parse(text: Str) -> Label? {
  parts = text.replace(";", ":").replace(".", ":")
  [hours, minutes, seconds, frames] = parts.split(':').list() else return none
  if hours.size > 2 or minutes.size != 2 or seconds.size != 2 or frames.size != 2 { return none }

  Label {
    hours: try two_digits(hours),
    minutes: try two_digits(minutes),
    seconds: try two_digits(seconds),
    frames: try two_digits(frames),
  }
}

fn two_digits(text: Str) -> TwoDigits? { TwoDigits.of(try text.parse_digits(10)) }

pub fn Label.write(self, rate: Rate) -> Text {
  mark = if rate.is_drop() { ";" } else { ":" }
  clock = "{@hours.zero_pad(2)}:{@minutes.zero_pad(2)}:{@seconds.zero_pad(2)}"
  "{clock}{mark}{@frames.zero_pad(2)}"
}

pub fn Rate.timecode(self, frame: Int) -> Text { @label(frame).write(self) }

// The label that a timecode clock shows next. It turns over like an odometer, and shares no
// arithmetic with the conversions above.
spec fn tick(label: Label, rate: Rate) -> Label {
  if label.frames + 1 < rate.per_second { return Label { ..label, frames: label.frames + 1 } }
  if label.seconds < 59 {
    return Label { ..label, seconds: label.seconds + 1, frames: 0 }
  }

  if label.minutes < 59 {
    minutes = label.minutes + 1
    frames = if minutes is 10 | 20 | 30 | 40 | 50 { 0 } else { rate.skipped }
    return Label { hours: label.hours, minutes, seconds: 0, frames }
  }

  Label {
    hours: if label.hours < 23 { label.hours + 1 } else { 0 },
    minutes: 0,
    seconds: 0,
    frames: 0,
  }
}

// Drop-frame skips labels and never frames: each tick of the clock is exactly one frame later.
pub proof fn a_tick_is_one_frame(label: Label, rate: Rate) {
  claim Label { hours: 0, minutes: 0, seconds: 0, frames: 0 }.frame(rate) == 0
  claim if label.frame(rate) is some(frame) {
    tick(label, rate).frame(rate) == if frame + 1 == rate.per_day() { 0 } else { frame + 1 }
  }
}

// Each frame of the day has a label that exists, and that leads back to it.
pub proof fn every_frame_has_a_label(frame: Int, rate: Rate) {
  claim if 0 <= frame < rate.per_day() { rate.label(frame).frame(rate) == frame }
}

// No two labels name the same frame, so a label that the clock skips is never accepted.
pub proof fn every_label_has_its_own_frame(label: Label, rate: Rate) {
  claim if label.frame(rate) is some(frame) { rate.label(frame) == label }
}
