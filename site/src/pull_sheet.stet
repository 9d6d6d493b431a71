// The pull list as it leaves the page, for whoever copies the cards. A warning goes with it, since
// they won't see the page.
import csv
import ./cuts { Cut }
import ./disputes
import ./event { Event }
import ./footage { Handles }
import ./phrases
import ./reels { Reel }
import ./report { Report }
import ./spans { Span, covers }
import ./timecode { Rate }
import ./timing

// `uncounted` has the lines that may need footage which isn't in the pull list, and
// `miscounted` those that are marked as drop-frame at a rate that has none. Every sheet begins with
// `prepare`, so there's no way to have one without them.
pub type Sheet {
  pub readonly title: Text,
  pub readonly rate: Rate,
  pub readonly handles: Handles,
  pub readonly pulled: List<Reel>,
  pub readonly uncounted: List<Size>,
  pub readonly miscounted: List<Size>,
  pub readonly likely_rate: Rate?,
  pub readonly has_named_files: Bool,
  pub readonly is_picture_only: Bool = false,
}

pub fn prepare(checked: Report, title: Str, handles: Handles, likely_rate: Rate?) -> Sheet {
  claim result.rate == checked.rate
    and result.handles == handles
    and result.likely_rate == likely_rate
    and not result.is_picture_only
  claim result.has_named_files == any event in checked.list.events { event.is_named_file() }
  claim reels.are_pulled(result.pulled, checked.placed, handles)
  claim every number: Size {
    result.uncounted.has(number) == is_uncounted(checked, number)
  }

  // Nothing that's marked as drop-frame is counted at a rate without it, unless the sheet says so.
  claim result.miscounted.is_empty()
    == not (checked.rate.per_second is 24 | 25 | 48 | 50 and has_a_drop_mark(checked))

  // No card goes back too soon: each row's frames are all there, or the sheet names its line.
  claim every event in checked.list.events {
    event.is_black()
      or result.uncounted.has(event.line)
      or is_kept(event, checked.rate, result.pulled)
  }

  // Nor does one come back with too few frames to fill its place in the film.
  claim every event in checked.list.events {
    event.is_black()
      or result.uncounted.has(event.line)
      or is_filled(event, checked.rate, result.pulled)
  }

  // Nor does the film rely on a frame of a file that the sheet can't name.
  claim every cut in checked.placed {
    cut.event.reel.upper_ascii() != "AX"
      or result.uncounted.has(cut.event.line)
      or every frame: Int { not footage.needs(cut, handles, frame) }
  }

  // Nor does a transition come up from nothing, once its track has had a shot.
  claim every cut in checked.placed {
    result.uncounted.has(cut.event.line)
      or every track in cut.event.tracks { cuts.has_something_to_leave(cut, track, checked.placed) }
  }

  pulled = reels.pull_list(checked.placed, handles)
  uncounted = uncounted_lines(checked, pulled, handles)
  prove every at, event in checked.list.events {
    event.is_black() or uncounted.has(event.line) or is_kept(event, checked.rate, pulled)
  } by {
    footage.listed_frames_are_needed(checked.placed[at], handles)
  }

  has_named_files = checked.list.events.any(event => event.is_named_file())
  Sheet {
    title,
    rate: checked.rate,
    handles,
    pulled,
    uncounted,
    miscounted: miscounted_lines(checked),
    likely_rate,
    has_named_files,
  }
}

fn miscounted_lines(checked: Report) -> List<Size> {
  rate = checked.rate
  if not rate.lacks_drop_frame() { return [] }
  headings = checked.list.lines.filter(line => line.says_drop_frame())
  rows = checked.placed.filter(cut => cut.miscounts(:source, rate) or cut.miscounts(:record, rate))
  (headings.map(line => line.number) + rows.map(cut => cut.event.line)).sorted()
}

// An FCM line says drop-frame, or there's a semicolon in a row or in the speed change that it
// plays.
spec fn has_a_drop_mark(checked: Report) -> Bool {
  (any line in checked.list.lines {
    line.meaning == :record_mode(:drop) or line.meaning == :source_mode(:drop)
  })
    or any cut in checked.placed {
      cut.event.source.start.word.text.has(';')
        or cut.event.source.end.word.text.has(';')
        or cut.event.record.start.word.text.has(';')
        or cut.event.record.end.word.text.has(';')
        or (cut.event.speed is some(speed) and speed.entry.word.text.has(';'))
    }
}

// The same sheet without the rows that have only sound. Its warnings are still the whole list's.
pub fn Sheet.picture_only(self, checked: Report) -> Sheet {
  spec placed = checked.placed
  claim identical(result, Sheet { ..self, pulled: result.pulled, is_picture_only: true })
  claim reels.are_pulled(
    result.pulled,
    placed.filter(cut => not is_only_sound(cut.event)),
    @handles,
  )

  // The colorist never lacks a frame that the picture needs.
  claim every cut in placed {
    cut.event.is_black() or is_only_sound(cut.event) or any reel in result.pulled {
      reel.name == cut.event.reel and every frame: Int {
        if footage.needs(cut, @handles, frame) { covers(reel.ranges, frame) }
      }
    }
  }

  // Nor is a frame sent just for its sound.
  claim every reel in result.pulled {
    every frame: Int {
      not covers(reel.ranges, frame) or any cut in placed {
        cut.event.reel == reel.name
          and not is_only_sound(cut.event)
          and footage.needs(cut, @handles, frame)
      }
    }
  }

  shots = checked.placed.filter(cut => cut.event.has_picture())
  Sheet { ..self, pulled: reels.pull_list(shots, @handles), is_picture_only: true }
}

spec fn is_only_sound(event: Event) -> Bool {
  event.tracks.size > 0 and every track in event.tracks { track is :sound(_) }
}

fn uncounted_lines(checked: Report, pulled: [Reel], handles: Handles) -> List<Size> {
  proved require reels.are_pulled(pulled, checked.placed, handles)
  claim every number: Size { result.has(number) == is_uncounted(checked, number) }

  unsure = pulled.flat_map(reel => reel.unsure_lines)
  prove every cut in checked.placed { reels.is_unsure(cut) == is_unknown(cut, checked.rate) }
  prove every number: Size {
    unsure.has(number) == any reel in pulled { reel.unsure_lines.has(number) }
  }

  prove every cut in checked.placed {
    cut.event.is_black() or not is_unknown(cut, checked.rate) or unsure.has(cut.event.line)
  }

  doubts = checked.list.unreadable_lines()
    + unsure
    + cuts.unclear_lines(checked.placed)
    + disputes.disputed_lines(checked.placed)
    + cuts.lines_with_strays(checked.placed)
  in_order(doubts)
}

fn in_order(lines: [Size]) -> List<Size> {
  claim every number: Size { result.has(number) == lines.has(number) }

  Set.of(lines).keys().sorted()
}

spec fn is_uncounted(checked: Report, number: Size) -> Bool {
  (any line in checked.list.lines { line.number == number and line.meaning is :unreadable(_) })
    or any cut in checked.placed {
      cut.event.line == number
        and ((not cut.event.is_black() and is_unknown(cut, checked.rate))
          or cuts.may_hide_a_tail(cut, checked.placed)
          or disputes.is_disputed(cut.event.reel, checked.placed)
          or cut.has_a_stray())
    }
}

// A speed change's footage depends on its length in the film, and on where it starts from.
spec fn is_unknown(cut: Cut, rate: Rate) -> Bool {
  event = cut.event
  if cut.lacks_a_name() { return true }
  if event.speed is not none { return not timing.is_measurable(event, rate) }
  source = timing.source_span(event, rate) else return true
  timing.record_span(event, rate) is some(record)
    and source.end - source.start < record.end - record.start
}

spec fn is_kept(event: Event, rate: Rate, pulled: [Reel]) -> Bool {
  day = timing.reel_rate(event, rate).per_day()
  timing.source_span(event, rate) is some(source) and any reel in pulled {
    reel.name == event.reel
      and every frame in source.start..source.end { covers(reel.ranges, frame % day) }
  }
}

// At normal speed, each frame of the film takes the next frame of the source.
spec fn is_filled(event: Event, rate: Rate, pulled: [Reel]) -> Bool {
  if event.speed is not none { return true }
  record = timing.record_span(event, rate) else return true
  day = timing.reel_rate(event, rate).per_day()
  timing.source_span(event, rate) is some(source) and any reel in pulled {
    reel.name == event.reel
      and every frame in source.start..source.start + record.end - record.start {
        covers(reel.ranges, frame % day)
      }
  }
}

pub fn Sheet.total(self) -> Text {
  spec count = @pulled.sum(reel => reel.frames)
  spec figure = decimal_with_commas(count) + if count == 1 { " frame" } else { " frames" }
  claim result == if @uncounted.is_empty() { figure } else { "At least " + figure }

  @count(@pulled.sum(reel => reel.frames))
}

// Any sum of an incomplete list's frames may be too low.
pub fn Sheet.count(self, frames: Int) -> Text {
  caveat = if @uncounted.is_empty() { "" } else { "At least " }
  "{caveat}{phrases.frames(frames)}"
}

pub fn Sheet.warnings(self) -> List<Text> {
  claim result.size
    == Int(not @uncounted.is_empty())
      + Int(not @miscounted.is_empty())
      + Int(@likely_rate is not none)
  claim @uncounted.is_empty() or result[0].starts_with("This is incomplete.")
  claim @miscounted.is_empty()
    or result[Int(not @uncounted.is_empty())].starts_with("The list has drop-frame timecode")
  claim @likely_rate is none or result[result.size - 1].starts_with("The frame rate looks wrong")

  var found = List<Text>()
  if not @uncounted.is_empty() {
    found.push(
      "This is incomplete. The footage for {phrases.lines(@uncounted)} couldn't be worked out."
    )
  }

  if not @miscounted.is_empty() {
    why = "{@rate.title} has no drop-frame, so these counts may be wrong."
    found.push("The list has drop-frame timecode on {phrases.lines(@miscounted)}, but {why}")
  }

  if @likely_rate is some(rate) {
    found.push("The frame rate looks wrong, so these counts may be too. Try {rate.title}.")
  }

  found
}

// A list can't tell two cards' C0001.MP4 apart.
pub const files_note =
  "AX files are told apart by name alone, so two with the same name count as one."

pub const picture_note = "Picture only. Sound is left out."

pub fn Sheet.text(self) -> Text {
  claim @uncounted.is_empty() or result.contains("WARNING: This is incomplete.")
  claim @miscounted.is_empty() or result.contains("WARNING: The list has drop-frame timecode")
  claim @likely_rate is none or result.contains("WARNING: The frame rate looks wrong")
  claim not @has_named_files or result.contains("Note: {files_note}")
  claim not @is_picture_only or result.contains("Picture only. Sound is left out.")

  var lines = List<Text>()
  lines.push("Footage to keep for {@title}")
  lines.push(@counting())
  warnings = @warnings()
  for warning in warnings { lines.push("WARNING: {warning}") }
  if @is_picture_only { lines.push(picture_note) }
  if @has_named_files { lines.push("Note: {files_note}") }
  for reel in @pulled {
    lines.push("\n{reel.name}: {phrases.frames(reel.frames)}")
    for range in reel.ranges { lines.push("  {range_in_words(range, reel.rate)}") }
  }

  prove lines.size >= 2 + warnings.size
    and every at, warning in warnings { lines[2 + at] == "WARNING: {warning}" }
  prove @uncounted.is_empty() or lines[2].starts_with("WARNING: This is incomplete.")
  prove @miscounted.is_empty()
    or lines[2 + Int(not @uncounted.is_empty())].starts_with(
      "WARNING: The list has drop-frame timecode"
    )
  prove @likely_rate is none
    or lines[1 + warnings.size].starts_with("WARNING: The frame rate looks wrong")
  to_text(lines)
}

pub fn Sheet.counting(self) -> Text {
  spare = if @handles == 0 { "no handles" } else { "{@handles}-frame handles" }
  "Counted at {@rate.title}, with {spare}. End points are excluded."
}

pub fn range_in_words(range: Span, rate: Rate) -> Text {
  "{rate.timecode(range.start)} to {rate.timecode(range.end)}  {phrases.frames(range.size())}"
}

pub fn to_text(lines: [Text]) -> Text {
  claim every line in lines { result.contains(line) }

  var text = ""
  for line in lines { text.add("{line}\n") }

  text
}

pub fn Sheet.spreadsheet(self) -> Text {
  // The warnings come straight after the headings, where they can't be missed.
  claim any to_csv(rows) returned written {
    result == written
      and rows.size > @warnings().size
      and every at, warning in @warnings() { rows[1 + at] == ["", "", "", "", "", "", warning] }
      and (not @has_named_files or rows.has(["", "", "", "", "", "", files_note]))
      and (not @is_picture_only or rows.has(["", "", "", "", "", "", picture_note]))
  }

  var rows = List<List<Text>>()
  rows.push(["Reel", "Start", "End (excluded)", "Frames", "Rate", "Handles", "Warning"])
  for warning in @warnings() { rows.push(["", "", "", "", "", "", warning]) }
  if @is_picture_only { rows.push(["", "", "", "", "", "", picture_note]) }
  if @has_named_files { rows.push(["", "", "", "", "", "", files_note]) }
  for reel in @pulled {
    for range in reel.ranges {
      (start, end) = (reel.rate.timecode(range.start), reel.rate.timecode(range.end))
      rows.push([reel.name, start, end, "{range.size()}", reel.rate.title, "{@handles}", ""])
    }

    if not reel.unsure_lines.is_empty() {
      more = "More may be needed for {phrases.lines(reel.unsure_lines)}."
      rows.push([reel.name, "", "", "", "", "", more])
    }
  }

  to_csv(rows)
}

// The first columns have names, such as 007, that a spreadsheet mustn't take for numbers.
pub fn to_csv(rows: [List<Text>], name_columns: Size = 1) -> Text {
  var writer = csv.Writer.for_people(',', List.filled(name_columns, csv.ColumnFormat.words))
  for row in rows { writer.write_row(row) }

  // Excel needs this mark to read the file as UTF-8.
  "\u{feff}{writer.take_text()}"
}
