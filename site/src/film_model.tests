// A generated film, the list that it would be written as, and a slow model of what it needs.
import csv
import ./helpers { report_of }
import ./pull_sheet
import ./sheets { Sheet }
import ./timecode { Rate }

// With few reels and few frames, shots often share footage or come within a handle of each other.
pub table Card | written: Str | name: Str {
  upper        | "A"          | "A"
  lower        | "a"          | "A"
  other        | "B"          | "B"
  black        | "BL"         | ""
}

// `step` is how far the source moves for each frame of the film.
pub table Pace | step: Int {
  normal       | 1
  double       | 2
  backward     | -1
  frozen       | 0
}

pub type Typo = in_source | late_source | in_record | in_columns | in_speed
pub type Few = Int where 0 <= it <= 3
pub type Offset = Int where 0 <= it <= 12
pub data Shot { card: Card, offset: Offset, size: Few, dissolve: Few, pace: Pace } where size > 0

pub data Film { shots: List<Shot>, rate: Rate, handles: Few, is_at_midnight: Bool }

// The sources are either side of midnight, or of a minute at which drop-frame skips labels.
pub fn Film.first_frame(self, shot: Shot) -> Int {
  origin = if @is_at_midnight { 0 } else { 60 * @rate.per_second }
  (origin - 6 + shot.offset).floor_mod(@rate.per_day())
}

// Writes the shots end to end, with a typo in the shot at some position.
pub fn Film.written(
  self,
  typo: (Int, Typo)? = none,
  tracks: Str = "V",
  first_number: Int = 0,
) -> Text {
  var text = "TITLE: Test\n", at = 0
  for position, shot in @shots {
    first = @first_frame(shot)
    var source = @rate.timecode(first), record = @rate.timecode(at), entry = @rate.timecode(first)
    var columns = if shot.dissolve > 0 { "{tracks} D {shot.dissolve}" } else { "{tracks} C" }
    if typo is some((wrong, kind)) and wrong == position {
      match kind {
        :in_source => source = "{source[..9]}99"
        :late_source => source = @rate.timecode(first + 1)
        :in_record => record = "{record[..9]}99"
        :in_speed => entry = "{entry[..9]}99"
        :in_columns => columns = "{tracks} Q"
      }
    }

    text.add("{first_number + position} {shot.card.written} {columns}")
    text.add(" {source} {@rate.timecode(first + shot.size)}")
    text.add(" {record} {@rate.timecode(at + shot.size)}\n")
    if shot.pace != :normal {
      text.add("M2 {shot.card.written} {shot.pace.step * @rate.per_second}.0 {entry}\n")
    }

    at += shot.size
  }

  text
}

// The model goes through the film one frame at a time, and notes each card's frames.
pub fn Film.frames_needed(self) -> Set<(Text, Int)> {
  day = @rate.per_day()
  var needed = Set<(Text, Int)>()
  for position, shot in @shots {
    if shot.card == :black { continue }
    first = @first_frame(shot)
    shown = shot.size + (@shots.get(position + 1)?.dissolve else 0)
    played = match shot.pace {
      :normal => (first, shown)
      :double => (first, 2 * shown)
      :backward => ((first + 1 - shown).floor_mod(day), shown)
      :frozen => (first, 1)
    }

    for (start, size) in [(first, Int(shot.size)), played] {
      for frame in max(0, start - @handles)..start + size + @handles {
        needed.add((shot.card.name, frame % day))
      }
    }
  }

  needed
}

pub fn Film.sheet(self, text: Str) -> Sheet {
  sheets.prepare(report_of(text, @rate), "Test", u16(@handles), none)
}

fn frames_between(reel: Str, start: Str, end: Str, rate: Rate) -> List<(Text, Int)> {
  [some(first), some(last)] = [start, end].map(text => timecode.parse(text)?.frame(rate))
    else panic("{start} to {end} isn't a range")
  var frames = List<(Text, Int)>()
  for frame in first..if last == 0 { rate.per_day() } else { last } {
    frames.push((reel.upper_ascii(), frame))
  }

  frames
}

pub fn frames_downloaded(sheet: Sheet) -> List<(Text, Int)> {
  var frames = List<(Text, Int)>()
  for row in csv.rows(pull_sheet.spreadsheet(sheet), ',')[1..] {
    if row[1].is_empty() { continue }
    range = frames_between(row[0], row[1], row[2], sheet.rate)
    expect row[3] == "{range.size}"
    frames.append(range)
  }

  frames.sorted()
}

pub fn frames_copied(sheet: Sheet) -> List<(Text, Int)> {
  var frames = List<(Text, Int)>(), reel = ""
  for line in pull_sheet.text(sheet).lines()[2..] {
    match line.words().list() {
      [name, _, "frame" | "frames"] => reel = name.replace(":", "")
      [start, "to", end, _, _] => frames.append(frames_between(reel, start, end, sheet.rate))
      else => {}
    }
  }

  frames.sorted()
}
