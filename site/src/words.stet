// Splits a line into words, and remembers where each was so that the editor can point at it.

// `start` is the word's offset in its line's bytes. `cell` counts the cell borders before it.
pub data Word { text: Text, start: Size, cell: Int = 0 }

pub fn Word.end(self) -> Size { @start + @text.size }

pub fn Word.is_number(self) -> Bool { @text.bytes.all(byte => byte.is_digit()) }

// This is loose on purpose, so that a mistyped timecode is reported as one.
pub fn Word.resembles_timecode(self) -> Bool {
  colons = @text.bytes.count(byte => byte is ':' | ';')
  colons >= 2 or (colons + @text.bytes.count(byte => byte == '.') == 3 and @text[0].is_digit())
}

// A table that's copied from a spreadsheet has tabs, or commas and quotes, between its cells.
const separators = ascii_set(" \t\r,\"|")

// An e-mail puts these before each line that it quotes.
const quote_marks = ascii_set("> ")

pub fn split(line: Str) -> List<Word> {
  var words = List<Word>(), at = line.bytes.skip(0, quote_marks), cell = 0, is_quoted = false
  while at < line.size {
    size = line.bytes[at..].find_in(separators) else (line.size - at)
    if size > 0 {
      words.push(Word { text: line[at..at + size], start: at, cell })
    } else if line[at] == '"' {
      is_quoted = not is_quoted
    } else if line[at] is '\t' | ',' | '|' and not is_quoted {
      cell += 1
    }

    at += max(size, 1)
  }

  words
}

// The words of each cell that has any.
pub fn cells(words: [Word]) -> List<List<Word>> {
  var found = Map<Int, List<Word>>()
  for word in words { found.get_or_insert(word.cell, []).push(word) }
  found.values()
}

pub fn single_spaced(text: Str) -> Text { text.words().list().join(" ") }

pub fn join(words: [Word]) -> Text { words.map(word => word.text).join(" ") }
