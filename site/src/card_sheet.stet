// The cards' verdicts in words, for the page and for whoever gets a copy or a download.
import ./phrases
import ./pull_sheet { Sheet }
import ./reels { Reel }
import ./verdicts { Judged, Reason, Verdicts }

pub const scope_note = "These verdicts are for this list alone. Another cut may need other cards."

// How many reels a card has, and the sum of their frames.
pub fn contents(card: Judged, sheet: Sheet) -> Text {
  "{card.held.size.with_noun("reel", "reels")} · {sheet.count(card.frames())}"
}

pub fn why(reason: Reason) -> Text {
  match reason {
    :no_events => "The list has no events."
    :unreadable(lines) => "A row can't be read on {phrases.every_line(lines)}."
    :gap([]) => "The picture has a gap."
    :gap(lines) => "The picture has a gap next to {phrases.every_line(lines)}."
    :unnamed(lines) => "An AX row has no name on {phrases.every_line(lines)}."
    :unticked(1) => "1 reel on no card isn't ticked as Elsewhere."
    :unticked(count) => "{count.with_commas()} reels on no card aren't ticked as Elsewhere."
    :black(reels) => "This card matches {phrases.series(reels)}, which the list reads as black."
  }
}

fn details(card: Judged, sheet: Sheet) -> List<Text> {
  if card.verdict == :keep { [contents(card, sheet)] } else { card.reasons.map(why) }
}

fn notes(sheet: Sheet) -> List<Text> {
  if sheet.has_named_files { [pull_sheet.files_note, scope_note] } else { [scope_note] }
}

fn shared_mark(is_shared: Bool) -> Str {
  if is_shared { "Shared" } else { "" }
}

fn tick_mark(is_ticked: Bool) -> Str {
  if is_ticked { "Elsewhere" } else { "Not ticked" }
}

fn more_needed(reel: Reel) -> Text { "More may be needed for {phrases.lines(reel.unsure_lines)}." }

pub fn text(found: Verdicts) -> Text {
  sheet = found.sheet
  var lines: List<Text> = ["Cards for {sheet.title}", sheet.counting()]
  for warning in sheet.warnings() { lines.push("WARNING: {warning}") }
  for note in notes(sheet) { lines.push("Note: {note}") }
  for card in found.judged {
    lines.push("\n{card.name}: {card.verdict.title}")
    for detail in details(card, sheet) { lines.push("  {detail}") }
    for one in card.held {
      lines.append(reel_lines(one.reel, shared_mark(one.is_shared)))
    }
  }

  if not found.loose.is_empty() { lines.push("\nOn no card") }
  for one in found.loose { lines.append(reel_lines(one.reel, tick_mark(one.is_ticked))) }
  pull_sheet.to_text(lines)
}

fn reel_lines(reel: Reel, mark: Str) -> List<Text> {
  aside = if mark.is_empty() { "" } else { " ({mark})" }
  var lines: List<Text> = ["  {reel.name}: {phrases.frames(reel.frames)}{aside}"]
  for range in reel.ranges {
    lines.push("    {pull_sheet.range_in_words(range, reel.rate)}")
  }

  if not reel.unsure_lines.is_empty() { lines.push("    {more_needed(reel)}") }
  lines
}

const headings: List<Text> = [
  "Card", "Verdict", "Reel", "Mark", "Start", "End (excluded)", "Frames", "Rate", "Handles", "Note",
]

// Only a range's row has Frames, so that a card's can be added up.
pub fn spreadsheet(found: Verdicts) -> Text {
  sheet = found.sheet
  var rows: List<List<Text>> = [headings]
  for note in sheet.warnings() + notes(sheet) { rows.push(note_row("", "", note)) }
  for card in found.judged {
    (name, verdict) = (card.name, card.verdict.title)
    rows.push(note_row(name, verdict, details(card, sheet).join(" ")))
    for one in card.held {
      rows.append(reel_rows(name, verdict, one.reel, shared_mark(one.is_shared), sheet))
    }
  }

  for one in found.loose {
    rows.append(reel_rows("", "On no card", one.reel, tick_mark(one.is_ticked), sheet))
  }

  pull_sheet.to_csv(rows, name_columns: 3)
}

fn note_row(card: Str, verdict: Str, note: Str) -> List<Text> {
  [card, verdict, "", "", "", "", "", "", "", note]
}

fn reel_rows(card: Str, verdict: Str, reel: Reel, mark: Str, sheet: Sheet) -> List<List<Text>> {
  lead: List<Text> = [card, verdict, reel.name, mark]
  (rate, handles) = (reel.rate, "{sheet.handles}")
  var rows = List<List<Text>>()
  for range in reel.ranges {
    (start, end) = (rate.timecode(range.start), rate.timecode(range.end))
    rows.push(lead + [start, end, "{range.size()}", rate.title, handles, ""])
  }

  if reel.ranges.is_empty() { rows.push(lead + ["", "", "0", rate.title, handles, ""]) }
  if not reel.unsure_lines.is_empty() { rows.push(lead + ["", "", "", "", "", more_needed(reel)]) }
  rows
}
