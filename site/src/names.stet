// Finds the clips' names that a line has, whether or not any row takes them.
import ./event { Event }
import ./words { Word }

// In an edit that goes from one clip to another, FROM names the first and TO or KEY the second.
pub type Heading = from | to

pub fn heading_of(text: Str) -> Heading? {
  match words.single_spaced(without_marks(text.cut(':').0)).upper_ascii() {
    "FROM CLIP NAME" | "CLIP NAME" => :from
    "TO CLIP NAME" | "KEY CLIP NAME" => :to
    else => none
  }
}

// A comment begins with a star, and an e-mail or a spreadsheet adds marks of its own.
const marks = ascii_set_where(c => c is not '0'..='9' | 'A'..='Z' | 'a'..='z')

fn without_marks(text: Str) -> Str { text[text.bytes.skip(0, marks)..] }

// The name under a heading or on a REEL line, without and with any cells and quotes around it.
pub fn in_note(text: Str, row: [Word]) -> List<Text> {
  name = noted(text, row) else return []
  different(name.split('\t').list().map(cell => without_borders(cell)) + [Text(name)])
}

fn noted(text: Str, row: [Word]) -> Str? {
  if heading_of(text) is not none { return text.cut(':').1 }
  if not without_marks(text).upper_ascii().starts_with("REEL") { return none }
  for at in 1..row.size {
    if words.join(row[at - 1..at + 1]).upper_ascii() == "IS CLIP" { return text[row[at].end()..] }
  }

  none
}

fn without_borders(cell: Str) -> Text {
  found = words.split(cell)
  [first, ..] = found else return ""
  cell[first.start..found[found.size - 1].end()]
}

// A table may have other columns at the end, so each of them could be the name.
pub fn at_the_end(event: Event, row: [Word]) -> List<Text> {
  last = event.record.end.word
  cells = if last.cell > 0 { words.cells(row.filter(word => word.start > last.start)) } else { [] }
  different(cells.map(cell => words.join(cell)) + [event.clip])
}

fn different(found: [Text]) -> List<Text> {
  Set.of(found.map(name => words.single_spaced(name)).filter(name => not name.is_empty())).keys()
}
