// The parts that the pull list's copy and download share with the cards'.
import csv
import ./footage { Handles }
import ./notices { Notice }
import ./phrases
import ./sheets { Sheet }
import ./spans { Span }
import ./timecode { Rate }

// A copy begins with its heading, how it was counted, and its warnings and notes.
pub fn opening_lines(heading: Str, sheet: Sheet, given: [Notice]) -> List<Text> {
  claim every notice in given { result.has("{notice.kind.label}{notice.text}") }

  spare = if sheet.handles == 0 { "no handles" } else { "{sheet.handles}-frame handles" }
  counting = "Counted at {sheet.rate.title}, with {spare}. End points are excluded."
  var lines: List<Text> = ["{heading} for {sheet.title}", counting]
  for notice in given { lines.push("{notice.kind.label}{notice.text}") }
  lines
}

pub fn range_in_words(range: Span, rate: Rate) -> Text {
  "{rate.timecode(range.start)} to {rate.timecode(range.end)}  {phrases.frames(range.size())}"
}

pub fn to_text(lines: [Text]) -> Text {
  claim every line in lines { result.contains(line) }

  var text = ""
  for line in lines { text.add("{line}\n") }

  text
}

// Each row of a download ends in six cells: a start, an end, frames, a rate, handles and a note.
pub fn range_cells(range: Span, rate: Rate, handles: Handles) -> List<Text> {
  (start, end) = (rate.timecode(range.start), rate.timecode(range.end))
  [start, end, "{range.size()}", rate.title, "{handles}", ""]
}

pub fn note_cells(note: Str) -> List<Text> { ["", "", "", "", "", note] }

// The first columns have names, such as 007, that a spreadsheet mustn't take for numbers.
pub fn to_csv(rows: [List<Text>], name_columns: Size = 1) -> Text {
  var writer = csv.Writer.for_people(',', List.filled(name_columns, csv.ColumnFormat.words))
  for row in rows { writer.write_row(row) }

  // Excel needs this mark to read the file as UTF-8.
  "\u{feff}{writer.take_text()}"
}
