import ./film_model { Card }
import ./helpers { report_of }
import ./pull_sheet
import ./sheets

// Each place where a row can be marked as drop-frame, or as non-drop.
type Mark = drop_fcm | non_drop_fcm | source_in | source_out | record_in | record_out | speed

test "a rate without drop-frame objects and warns just when something is marked as drop-frame" (
  rows: List<(Card, Mark?)>,
) {
  var list = ""
  for at, (card, mark) in rows {
    (start, end) = (Rate.fps24.timecode(24 * at), Rate.fps24.timecode(24 * at + 24))
    stamps = [Mark.source_in, :source_out, :record_in, :record_out].map(place => {
      written = if place is :source_in | :record_in { start } else { end }
      if mark == place { "{written[..8]};00" } else { written }
    })

    if mark == :drop_fcm { list.add("FCM: DROP FRAME\n") }
    if mark == :non_drop_fcm { list.add("FCM: NON-DROP FRAME\n") }
    list.add("{at} {card.written} V C {stamps.join(" ")}\n")
    if mark == :speed { list.add("M2 {card.written} 012.0 {start[..8]};00\n") }
  }

  rate = each(Rate.fps24, :fps25, :fps48, :fps50, :fps30, :fps60_drop)
  is_marked = list.has(';') or list.contains("FCM: DROP")
  lacks_drop = rate.per_second is 24 | 25 | 48 | 50
  report = report_of(list, rate)
  whole = sheets.prepare(report, "Test", 0, none)
  for sheet in [whole, whole.picture_only(report)] {
    for export in [pull_sheet.text(sheet), pull_sheet.spreadsheet(sheet)] {
      expect export.contains("counts may be wrong") == (is_marked and lacks_drop)
    }
  }

  if lacks_drop { expect report.problems.is_empty() == not is_marked }
}
