// Splits a line into words, and remembers where each was so that the editor can point at it.
import ./timecode

// `start` is the word's offset in its line's bytes.
pub data Word { text: Text, start: Size }

pub fn Word.end(self) -> Size { @start + @text.size }

pub fn Word.is_number(self) -> Bool { @text.bytes.all(byte => byte.is_digit()) }

// This is loose on purpose, so that a mistyped timecode is reported as one.
pub fn Word.resembles_timecode(self) -> Bool {
  colons = @text.bytes.count(byte => byte is ':' | ';')
  colons >= 2 or (colons + @text.bytes.count(byte => byte == '.') == 3 and @text[0].is_digit())
}

// A name such as 2026.01.04.A resembles one too, but a row has its four without it.
pub fn timecodes(row: [Word]) -> List<Word> {
  found = row.filter(word => word.resembles_timecode())
  var from = 0, to = found.size
  while to - from > 4 and found[from].may_be_a_name() { from += 1 }
  while to - from > 4 and found[to - 1].may_be_a_name() { to -= 1 }
  found[from..to]
}

fn Word.may_be_a_name(self) -> Bool {
  not @text.has(':') and not @text.has(';') and timecode.parse(@text) is none
}

// A table that's copied from a spreadsheet has tabs, or commas and quotes, between its cells.
const separators = ascii_set(" \t\r,\"|")

// An e-mail puts these before each line that it quotes.
const quote_marks = ascii_set("> ")

pub fn split(line: Str) -> List<Word> {
  var words = List<Word>(), at = line.bytes.skip(0, quote_marks)
  while at < line.size {
    size = line.bytes[at..].find_in(separators) else (line.size - at)
    if size > 0 { words.push(Word { text: line[at..at + size], start: at }) }
    at += max(size, 1)
  }

  words
}

pub fn single_spaced(text: Str) -> Text { text.words().list().join(" ") }

pub fn begin_with(row: [Word], phrase: Str) -> Bool {
  for at, word in phrase.words().list() {
    if at >= row.size or not row[at].text.equals_no_case_ascii(word) { return false }
  }

  true
}

pub fn after_colon(text: Str) -> Text { single_spaced(text.cut(':').1 else "") }
