// The pull list as it leaves the page, for whoever copies the cards. A warning goes with it, since
// they won't see the page.
import csv
import ./phrases
import ./sheets { Sheet }
import ./spans { Span }
import ./timecode { Rate }

pub fn warnings(sheet: Sheet) -> List<Text> {
  claim result.size
    == Int(not sheet.uncounted.is_empty())
      + Int(not sheet.miscounted.is_empty())
      + Int(sheet.likely_rate is not none)
  claim sheet.uncounted.is_empty() or result[0].starts_with("This is incomplete.")
  claim sheet.miscounted.is_empty()
    or result[Int(not sheet.uncounted.is_empty())].starts_with("The list has drop-frame timecode")
  claim sheet.likely_rate is none
    or result[result.size - 1].starts_with("The frame rate looks wrong")

  var found = List<Text>()
  if not sheet.uncounted.is_empty() {
    found.push(
      "This is incomplete. The footage for {phrases.lines(sheet.uncounted)} couldn't be worked out."
    )
  }

  if not sheet.miscounted.is_empty() {
    why = "{sheet.rate.title} has no drop-frame, so these counts may be wrong."
    found.push("The list has drop-frame timecode on {phrases.lines(sheet.miscounted)}, but {why}")
  }

  if sheet.likely_rate is some(rate) {
    found.push("The frame rate looks wrong, so these counts may be too. Try {rate.title}.")
  }

  found
}

// A list can't tell two cards' C0001.MP4 apart.
pub const files_note =
  "AX files are told apart by name alone, so two with the same name count as one."

pub const picture_note = "Picture only. Sound is left out."

pub fn text(sheet: Sheet) -> Text {
  claim sheet.uncounted.is_empty() or result.contains("WARNING: This is incomplete.")
  claim sheet.miscounted.is_empty() or result.contains("WARNING: The list has drop-frame timecode")
  claim sheet.likely_rate is none or result.contains("WARNING: The frame rate looks wrong")
  claim not sheet.has_named_files or result.contains("Note: {files_note}")
  claim not sheet.is_picture_only or result.contains("Picture only. Sound is left out.")

  var lines = List<Text>()
  lines.push("Footage to keep for {sheet.title}")
  lines.push(counting(sheet))
  given = warnings(sheet)
  for warning in given { lines.push("WARNING: {warning}") }
  if sheet.is_picture_only { lines.push(picture_note) }
  if sheet.has_named_files { lines.push("Note: {files_note}") }
  for reel in sheet.pulled {
    lines.push("\n{reel.name}: {phrases.frames(reel.frames)}")
    for range in reel.ranges { lines.push("  {range_in_words(range, reel.rate)}") }
  }

  prove lines.size >= 2 + given.size
    and every at, warning in given { lines[2 + at] == "WARNING: {warning}" }
  prove sheet.uncounted.is_empty() or lines[2].starts_with("WARNING: This is incomplete.")
  prove sheet.miscounted.is_empty()
    or lines[2 + Int(not sheet.uncounted.is_empty())].starts_with(
      "WARNING: The list has drop-frame timecode"
    )
  prove sheet.likely_rate is none
    or lines[1 + given.size].starts_with("WARNING: The frame rate looks wrong")
  to_text(lines)
}

pub fn counting(sheet: Sheet) -> Text {
  spare = if sheet.handles == 0 { "no handles" } else { "{sheet.handles}-frame handles" }
  "Counted at {sheet.rate.title}, with {spare}. End points are excluded."
}

pub fn range_in_words(range: Span, rate: Rate) -> Text {
  "{rate.timecode(range.start)} to {rate.timecode(range.end)}  {phrases.frames(range.size())}"
}

pub fn to_text(lines: [Text]) -> Text {
  claim every line in lines { result.contains(line) }

  var joined = ""
  for line in lines { joined.add("{line}\n") }

  joined
}

pub fn spreadsheet(sheet: Sheet) -> Text {
  // The warnings come straight after the headings, where they can't be missed.
  claim any to_csv(rows) returned written {
    result == written
      and rows.size > warnings(sheet).size
      and every at, warning in warnings(sheet) { rows[1 + at] == ["", "", "", "", "", "", warning] }
      and (not sheet.has_named_files or rows.has(["", "", "", "", "", "", files_note]))
      and (not sheet.is_picture_only or rows.has(["", "", "", "", "", "", picture_note]))
  }

  var rows = List<List<Text>>()
  rows.push(["Reel", "Start", "End (excluded)", "Frames", "Rate", "Handles", "Warning"])
  for warning in warnings(sheet) { rows.push(["", "", "", "", "", "", warning]) }
  if sheet.is_picture_only { rows.push(["", "", "", "", "", "", picture_note]) }
  if sheet.has_named_files { rows.push(["", "", "", "", "", "", files_note]) }
  for reel in sheet.pulled {
    for range in reel.ranges {
      (start, end) = (reel.rate.timecode(range.start), reel.rate.timecode(range.end))
      rows.push([reel.name, start, end, "{range.size()}", reel.rate.title, "{sheet.handles}", ""])
    }

    if not reel.unsure_lines.is_empty() {
      more = "More may be needed for {phrases.lines(reel.unsure_lines)}."
      rows.push([reel.name, "", "", "", "", "", more])
    }
  }

  to_csv(rows)
}

// The first columns have names, such as 007, that a spreadsheet mustn't take for numbers.
pub fn to_csv(rows: [List<Text>], name_columns: Size = 1) -> Text {
  var writer = csv.Writer.for_people(',', List.filled(name_columns, csv.ColumnFormat.words))
  for row in rows { writer.write_row(row) }

  // Excel needs this mark to read the file as UTF-8.
  "\u{feff}{writer.take_text()}"
}
