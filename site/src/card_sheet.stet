// The cards' verdicts in words.
import ./phrases
import ./pull_sheet { Sheet }
import ./verdicts { Judged, Reason }

pub const scope_note = "These verdicts are for this list alone. Another cut may need other cards."

// How many reels a card has, and the sum of their frames.
pub fn contents(card: Judged, sheet: Sheet) -> Text {
  "{card.held.size.with_noun("reel", "reels")} · {sheet.count(card.frames())}"
}

pub fn why(reason: Reason) -> Text {
  match reason {
    :no_events => "The list has no events."
    :unreadable(lines) => "A row can't be read on {phrases.every_line(lines)}."
    :gap([]) => "The picture has a gap."
    :gap(lines) => "The picture has a gap next to {phrases.every_line(lines)}."
    :unnamed(lines) => "An AX row has no name on {phrases.every_line(lines)}."
    :unticked(1) => "1 reel on no card isn't ticked as Elsewhere."
    :unticked(count) => "{count.with_commas()} reels on no card aren't ticked as Elsewhere."
    :black(reels) => "This card matches {phrases.series(reels)}, which the list reads as black."
  }
}
