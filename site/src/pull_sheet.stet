// The pull list as it leaves the page, for whoever copies the cards. Its warnings go with it, since
// they won't see the page.
import ./exports
import ./notices { files_note, picture_note }
import ./phrases
import ./sheets { Sheet }

pub fn text(sheet: Sheet) -> Text {
  claim sheet.uncounted.is_empty() or result.contains("WARNING: This is incomplete.")
  claim sheet.miscounted.is_empty() or result.contains("WARNING: The list has drop-frame timecode")
  claim sheet.likely_rate is none or result.contains("WARNING: The frame rate looks wrong")
  claim not sheet.has_named_files or result.contains("Note: {files_note}")
  claim not sheet.is_picture_only or result.contains("Picture only. Sound is left out.")

  var lines = exports.opening_lines("Footage to keep", sheet, notices.for_pull_list(sheet))
  for reel in sheet.pulled {
    lines.push("\n{reel.name}: {phrases.frames(reel.frames)}")
    for range in reel.ranges { lines.push("  {exports.range_in_words(range, reel.rate)}") }
  }

  exports.to_text(lines)
}

const headings: List<Text> = [
  "Reel", "Start", "End (excluded)", "Frames", "Rate", "Handles", "Warning",
]

pub fn spreadsheet(sheet: Sheet) -> Text {
  // The warnings come straight after the headings, where they can't be missed.
  spec notes = notices.for_pull_list(sheet).map(notice => note_row("", notice.text))
  claim any exports.to_csv(rows) returned written {
    result == written
      and rows.starts_with([headings] + notes)
      and (not sheet.has_named_files or rows.has(["", "", "", "", "", "", files_note]))
      and (not sheet.is_picture_only or rows.has(["", "", "", "", "", "", picture_note]))
  }

  var rows = [headings] + notices.for_pull_list(sheet).map(notice => note_row("", notice.text))
  for reel in sheet.pulled {
    for range in reel.ranges {
      rows.push([reel.name] + exports.range_cells(range, reel.rate, sheet.handles))
    }

    if notices.more_needed(reel) is some(more) { rows.push(note_row(reel.name, more)) }
  }

  exports.to_csv(rows)
}

fn note_row(reel: Text, note: Str) -> List<Text> {
  claim result == [reel, "", "", "", "", "", note]

  [reel] + exports.note_cells(note)
}
