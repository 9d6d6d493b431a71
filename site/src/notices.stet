// The warnings and notes that go with a pull list, or with the cards' verdicts. The page, the
// copies and the downloads all take them from here.
import ./phrases
import ./reels { Reel }
import ./sheets { Sheet }

// They're given in this order. `label` goes before each in a copy.
pub table Kind | is_warning: Bool | label: Str {
  incomplete   | true             | "WARNING: "
  drop_frame   | true             | "WARNING: "
  wrong_rate   | true             | "WARNING: "
  picture_only | false            | ""
  named_files  | false            | "Note: "
  scope        | false            | "Note: "
}

pub data Notice { key kind: Kind, text: Text }

pub const picture_note = "Picture only. Sound is left out."

// A list can't tell two cards' C0001.MP4 apart.
pub const files_note =
  "AX files are told apart by name alone, so two with the same name count as one."

pub const scope_note = "These verdicts are for this list alone. Another cut may need other cards."

pub fn for_pull_list(sheet: Sheet) -> List<Notice> {
  claim result.map(notice => notice.kind) == Kind.all.filter(kind => is_due(kind, sheet))
  claim every notice in result { is_worded(notice) }

  var found = List<Notice>()
  if not sheet.uncounted.is_empty() {
    why = "The footage for {phrases.lines(sheet.uncounted)} couldn't be worked out."
    found.push(Notice { kind: :incomplete, text: "This is incomplete. {why}" })
  }

  if not sheet.miscounted.is_empty() {
    marked = "The list has drop-frame timecode on {phrases.lines(sheet.miscounted)}"
    why = "{sheet.rate.title} has no drop-frame, so these counts may be wrong."
    found.push(Notice { kind: :drop_frame, text: "{marked}, but {why}" })
  }

  if sheet.likely_rate is some(rate) {
    text = "The frame rate looks wrong, so these counts may be too. Try {rate.title}."
    found.push(Notice { kind: :wrong_rate, text })
  }

  if sheet.is_picture_only {
    found.push(Notice { kind: :picture_only, text: picture_note })
  }

  if sheet.has_named_files { found.push(Notice { kind: :named_files, text: files_note }) }
  found
}

pub fn for_cards(sheet: Sheet) -> List<Notice> {
  for_pull_list(sheet) + [Notice { kind: :scope, text: scope_note }]
}

spec fn is_due(kind: Kind, sheet: Sheet) -> Bool {
  match kind {
    :incomplete => sheet.uncounted.size > 0
    :drop_frame => sheet.miscounted.size > 0
    :wrong_rate => sheet.likely_rate is not none
    :picture_only => sheet.is_picture_only
    :named_files => sheet.has_named_files
    :scope => false
  }
}

spec fn is_worded(notice: Notice) -> Bool {
  match notice.kind {
    :incomplete => notice.text.starts_with("This is incomplete.")
    :drop_frame => notice.text.starts_with("The list has drop-frame timecode")
    :wrong_rate => notice.text.starts_with("The frame rate looks wrong")
    :picture_only => notice.text == picture_note
    :named_files => notice.text == files_note
    :scope => notice.text == scope_note
  }
}

// This one goes with its reel.
pub fn more_needed(reel: Reel) -> Text? {
  if reel.unsure_lines.is_empty() { return none }
  "More may be needed for {phrases.lines(reel.unsure_lines)}."
}
