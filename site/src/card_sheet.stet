// The cards' verdicts in words, for the page and for whoever gets a copy or a download.
import ./exports
import ./notices { files_note, scope_note }
import ./phrases
import ./reels { Reel }
import ./sheets { Sheet }
import ./verdicts { Judged, Loose, Mention, Reason, Verdicts }

// How many reels a card has, and the sum of their frames.
pub fn contents(card: Judged, sheet: Sheet) -> Text {
  spec count = card.kept.sum(one => one.reel.frames)
  spec figure = decimal_with_commas(count) + if count == 1 { " frame" } else { " frames" }
  spec caveat = if sheet.uncounted.is_empty() { "" } else { "At least " }
  claim result.ends_with(" · " + caveat + figure)

  "{card.kept.size.with_noun("reel", "reels")} · {sheet.count(card.frames())}"
}

pub fn why(reason: Reason) -> Text {
  match reason {
    :no_events => "The list has no events."
    :unreadable(lines) => "A row can't be read on {phrases.every_line(lines)}."
    :gap([]) => "The picture has a gap."
    :gap(lines) => "The picture has a gap next to {phrases.every_line(lines)}."
    :unnamed(lines) => "An AX row has no name on {phrases.every_line(lines)}."
    :unticked(1) => "1 reel on no card isn't ticked as Elsewhere."
    :unticked(count) => "{count.with_commas()} reels on no card aren't ticked as Elsewhere."
    :black(reels) => "This card matches {phrases.series(reels)}, which the list reads as black."
    :named(mentions) => where_named(mentions)
  }
}

fn where_named(mentions: [Mention]) -> Text {
  var lines_by_name = Map<Text, List<Size>>()
  for mention in mentions {
    lines_by_name.get_or_insert(mention.name, []).push(mention.line)
  }

  lines_by_name
    .map((name, lines) => "The list names {name} on {phrases.every_line(lines)}.")
    .join(" ")
}

fn details(card: Judged, sheet: Sheet) -> List<Text> {
  if card.verdict == :keep { [contents(card, sheet)] } else { card.reasons.map(why) }
}

fn shared_mark(is_shared: Bool) -> Str {
  if is_shared { "Shared" } else { "" }
}

fn tick_mark(is_ticked: Bool) -> Str {
  if is_ticked { "Elsewhere" } else { "Not ticked" }
}

pub fn text(found: Verdicts) -> Text {
  claim every notice in notices.for_pull_list(found.sheet) {
    if notice.kind is :incomplete | :drop_frame | :wrong_rate {
      result.contains("WARNING: {notice.text}")
    }
  }

  claim not found.sheet.has_named_files or result.contains("Note: {files_note}")
  claim result.contains("Note: {scope_note}")
  claim every card in found.judged { result.contains("\n{card.name}: {card.verdict.title}") }
  claim every reel in found.sheet.pulled { result.contains("  {reel.name}: ") }

  sheet = found.sheet
  opening = exports.opening_lines("Cards", sheet, notices.for_cards(sheet))
  judged = found.judged.flat_map(card => card_lines(card, sheet))
  loose = loose_lines(found.loose)
  prove every card in found.judged {
    every one in card.kept { lists(judged, one.reel) }
  }

  lines = opening + judged + loose
  exports.to_text(lines)
}

spec fn lists(lines: [Text], reel: Reel) -> Bool {
  any line in lines { line.starts_with("  {reel.name}: ") }
}

fn card_lines(card: Judged, sheet: Sheet) -> List<Text> {
  claim result.has("\n{card.name}: {card.verdict.title}")
  claim every one in card.kept { lists(result, one.reel) }

  var lines: List<Text> = ["\n{card.name}: {card.verdict.title}"]
  for detail in details(card, sheet) { lines.push("  {detail}") }
  for one in card.kept {
    lines.append(reel_lines(one.reel, shared_mark(one.is_shared)))
  }

  lines
}

fn loose_lines(loose: [Loose]) -> List<Text> {
  claim every one in loose { lists(result, one.reel) }

  var lines: List<Text> = if loose.is_empty() { [] } else { ["\nOn no card"] }
  for one in loose { lines.append(reel_lines(one.reel, tick_mark(one.is_ticked))) }
  lines
}

fn reel_lines(reel: Reel, mark: Str) -> List<Text> {
  claim result.size > 0 and result[0].starts_with("  {reel.name}: ")

  aside = if mark.is_empty() { "" } else { " ({mark})" }
  var lines: List<Text> = ["  {reel.name}: {phrases.frames(reel.frames)}{aside}"]
  for range in reel.ranges { lines.push("    {exports.range_in_words(range, reel.rate)}") }

  if notices.more_needed(reel) is some(more) { lines.push("    {more}") }
  lines
}

const headings: List<Text> = [
  "Card", "Verdict", "Reel", "Mark", "Start", "End (excluded)", "Frames", "Rate", "Handles", "Note",
]

// Only a range's row has Frames, so that a card's can be added up.
pub fn spreadsheet(found: Verdicts) -> Text {
  claim any exports.to_csv(rows, _) returned written {
    result == written and has_the_notes(rows, found.sheet) and has_every_row(rows, found)
  }

  sheet = found.sheet
  opening = [headings] + notices.for_cards(sheet).map(notice => note_row("", "", notice.text))
  judged = found.judged.flat_map(card => card_rows(card, sheet))
  loose = found.loose.flat_map(
    one => reel_rows("", "On no card", one.reel, tick_mark(one.is_ticked), sheet)
  )
  prove has_the_notes(opening, sheet)
  prove every card in found.judged { has_its_rows(judged, card) }
  rows = opening + judged + loose
  exports.to_csv(rows, name_columns: 3)
}

spec fn has_the_notes(rows: [List<Text>], sheet: Sheet) -> Bool {
  (every notice in notices.for_pull_list(sheet) { has_a_note(rows, notice.text) })
    and (not sheet.has_named_files or has_a_note(rows, files_note))
    and has_a_note(rows, scope_note)
}

spec fn has_a_note(rows: [List<Text>], note: Str) -> Bool {
  any row in rows { row.last() == note }
}

spec fn has_every_row(rows: [List<Text>], found: Verdicts) -> Bool {
  (every card in found.judged { has_its_rows(rows, card) })
    and every one in found.loose { has_a_row(rows, "", "On no card", one.reel.name) }
}

spec fn has_its_rows(rows: [List<Text>], card: Judged) -> Bool {
  has_a_row(rows, card.name, card.verdict.title, "") and every one in card.kept {
    has_a_row(rows, card.name, card.verdict.title, one.reel.name)
  }
}

spec fn has_a_row(rows: [List<Text>], card: Str, verdict: Str, reel: Str) -> Bool {
  any row in rows {
    row.size > 2 and row[0] == card and row[1] == verdict and row[2] == reel
  }
}

fn card_rows(card: Judged, sheet: Sheet) -> List<List<Text>> {
  claim has_its_rows(result, card)

  (name, verdict) = (card.name, card.verdict.title)
  var rows: List<List<Text>> = [note_row(name, verdict, details(card, sheet).join(" "))]
  for one in card.kept {
    rows.append(reel_rows(name, verdict, one.reel, shared_mark(one.is_shared), sheet))
  }

  rows
}

fn note_row(card: Str, verdict: Str, note: Str) -> List<Text> {
  [card, verdict, "", "", "", "", "", "", "", note]
}

fn reel_rows(card: Str, verdict: Str, reel: Reel, mark: Str, sheet: Sheet) -> List<List<Text>> {
  claim has_a_row(result, card, verdict, reel.name)

  lead: List<Text> = [card, verdict, reel.name, mark]
  var rows = reel.ranges.map(range => lead + exports.range_cells(range, reel.rate, sheet.handles))
  if reel.ranges.is_empty() {
    rows.push(lead + ["", "", "0", reel.rate.title, "{sheet.handles}", ""])
  }

  if notices.more_needed(reel) is some(more) { rows.push(lead + exports.note_cells(more)) }
  rows
}
