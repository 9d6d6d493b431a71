// Finds the cells of a line, as it would have them if it came from a table.
import ./words { Word }

// `borders` has the offsets of the marks that end a cell. `joints` has the marks that are inside
// one, by the offset of the word after them.
pub type Row {
  pub readonly text: Str,
  pub readonly words: List<Word>,
  borders: List<Size>,
  joints: Map<Size, Text> = Map(),
}

const dividers = ascii_set("\t,|")

pub fn Row.new(text: Str) -> Row {
  claim result.text == text and result.words == words.split(text)

  found = words.split(text)
  marks = unquoted_dividers(text)
  joints = if marks.is_empty() { Map<Size, Text>() } else { joints_of(found, text) }
  if joints.is_empty() { return Row { text, words: found, borders: marks } }

  borders = marks.filter(mark => {
    next = found.get(found.partition_point(word => word.start < mark)) else return true
    not joints.has(next.start)
  })

  Row { text, words: found, borders, joints }
}

fn unquoted_dividers(text: Str) -> List<Size> {
  var found = List<Size>(), is_quoted = false
  for at, byte in text.bytes {
    if byte == '"' { is_quoted = not is_quoted }
    if dividers.has(byte) and not is_quoted { found.push(at) }
  }

  found
}

// The marks next to a row's timecodes show what divides its columns. A tab always does, but any
// other mark is then part of its cell, as in Interview, A between tabs.
fn joints_of(row: [Word], text: Str) -> Map<Size, Text> {
  stamps = words.timecodes(row)
  (some(first), some(last)) = (stamps.first(), stamps.last()) else return Map()
  before = text[(row.last_where(word => word.start < first.start)?.end() else 0)..first.start]
  after = text[last.end()..row.first_where(word => word.start > last.start)?.start else text.size]

  var joints = Map<Size, Text>()
  for at in 1..row.size {
    gap = text[row[at - 1].end()..row[at].start]
    is_inside = (row[at].start < first.start and is_part_of_a_cell(gap, before))
      or (row[at - 1].start > last.start and is_part_of_a_cell(gap, after))
    if is_inside { joints[row[at].start] = gap.replace("\"", "") }
  }

  joints
}

// `gap` is between two words, and `border` is between their side of the row and its timecodes.
fn is_part_of_a_cell(gap: Str, border: Str) -> Bool {
  gap.bytes.any(byte => dividers.has(byte))
    and border.bytes.any(byte => dividers.has(byte))
    and not gap.bytes.any(byte => byte == '\t' or (dividers.has(byte) and border.has(byte)))
}

// Cells count from 0, and empty ones count too.
pub fn Row.cell_of(self, word: Word) -> Size {
  @borders.partition_point(border => border < word.start)
}

// Some of the row's words, cell by cell.
pub fn Row.in_cells(self, part: [Word]) -> List<List<Word>> {
  part.group_by(word => @cell_of(word)).values()
}

// Some of the row's words as one name, which keeps the marks that are inside a cell.
pub fn Row.join(self, part: [Word]) -> Text {
  first = part.first() else return ""
  rest = part[1..].map(word => (@joints.get(word.start) else " ") + word.text)
  words.single_spaced(first.text + rest.join(""))
}
