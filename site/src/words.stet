// Splits a line into words, and remembers where each was so that the editor can point at it.
import ./timecode

// `start` is the word's offset in its line's bytes. `cell` counts the cell borders before it, and
// `joint` is what joins it to the word before when they're one name.
pub data Word {
  text: Text,
  start: Size,
  cell: Int = 0,
  joint: Text = " ",
  follows_a_tab: Bool = false,
}

pub fn Word.end(self) -> Size { @start + @text.size }

pub fn Word.is_number(self) -> Bool { @text.bytes.all(byte => byte.is_digit()) }

// This is loose on purpose, so that a mistyped timecode is reported as one.
pub fn Word.resembles_timecode(self) -> Bool {
  colons = @text.bytes.count(byte => byte is ':' | ';')
  colons >= 2 or (colons + @text.bytes.count(byte => byte == '.') == 3 and @text[0].is_digit())
}

// A name such as 2026.01.04.A resembles one too, but a row has its four without it.
pub fn timecodes(row: [Word]) -> List<Word> {
  found = row.filter(word => word.resembles_timecode())
  var from = 0, to = found.size
  while to - from > 4 and found[from].may_be_a_name() { from += 1 }
  while to - from > 4 and found[to - 1].may_be_a_name() { to -= 1 }
  found[from..to]
}

fn Word.may_be_a_name(self) -> Bool {
  not @text.has(':') and not @text.has(';') and timecode.parse(@text) is none
}

// A table that's copied from a spreadsheet has tabs, or commas and quotes, between its cells.
const separators = ascii_set(" \t\r,\"|")
const dividers = ascii_set("\t,|")

// An e-mail puts these before each line that it quotes.
const quote_marks = ascii_set("> ")

pub fn split(line: Str) -> List<Word> {
  var words = List<Word>(), at = line.bytes.skip(0, quote_marks), cell = 0, is_quoted = false
  while at < line.size {
    size = line.bytes[at..].find_in(separators) else (line.size - at)
    if size > 0 {
      words.push(Word { text: line[at..at + size], start: at, cell })
    } else if line[at] == '"' {
      is_quoted = not is_quoted
    } else if dividers.has(line[at]) and not is_quoted {
      cell += 1
    }

    at += max(size, 1)
  }

  if cell > 0 { mend_cells(edit words, line) }
  words
}

// The marks next to a row's timecodes show what divides its columns. A tab always does, but any
// other mark is then part of its cell, as in Interview, A between tabs.
fn mend_cells(edit row: [Word], line: Str) {
  stamps = timecodes(row)
  (some(first), some(last)) = (stamps.first(), stamps.last()) else return
  before = line[(row.last_where(word => word.start < first.start)?.end() else 0)..first.start]
  after = line[last.end()..row.first_where(word => word.start > last.start)?.start else line.size]

  written = row.map(word => word.cell)
  for at in 1..row.size {
    gap = line[row[at - 1].end()..row[at].start]
    is_inside = (row[at].start < first.start and is_part_of_a_cell(gap, before))
      or (row[at - 1].start > last.start and is_part_of_a_cell(gap, after))
    row[at].cell = row[at - 1].cell + if is_inside { 0 } else { written[at] - written[at - 1] }
    if is_inside { row[at].joint = gap.replace("\"", "") }
    row[at].follows_a_tab = gap.has('\t')
  }
}

// `gap` is between two words, and `border` is between their side of the row and its timecodes.
fn is_part_of_a_cell(gap: Str, border: Str) -> Bool {
  gap.bytes.any(byte => dividers.has(byte))
    and border.bytes.any(byte => dividers.has(byte))
    and not gap.bytes.any(byte => byte == '\t' or (dividers.has(byte) and border.has(byte)))
}

// The words of each cell that has any.
pub fn cells(words: [Word]) -> List<List<Word>> {
  var found = Map<Int, List<Word>>()
  for word in words { found.get_or_insert(word.cell, []).push(word) }
  found.values()
}

pub fn single_spaced(text: Str) -> Text { text.words().list().join(" ") }

pub fn join(words: [Word]) -> Text {
  first = words.first() else return ""
  single_spaced(first.text + words[1..].map(word => word.joint + word.text).join(""))
}

pub fn begin_with(row: [Word], phrase: Str) -> Bool {
  for at, word in phrase.words().list() {
    if at >= row.size or not row[at].text.equals_no_case_ascii(word) { return false }
  }

  true
}

pub fn after_colon(text: Str) -> Text { single_spaced(text.cut(':').1 else "") }
