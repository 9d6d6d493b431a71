// Splits a line into words, and remembers where each was so that the editor can point at it.

// `start` is the word's offset in its line's bytes.
pub data Word { text: Text, start: Size }

pub fn Word.end(self) -> Size { @start + @text.size }

pub fn Word.is_number(self) -> Bool { @text.bytes.all(byte => byte.is_digit()) }

// This is loose on purpose, so that a mistyped timecode is reported as one.
pub fn Word.resembles_timecode(self) -> Bool {
  colons = @text.bytes.count(byte => byte is ':' | ';')
  colons >= 2 or (colons + @text.bytes.count(byte => byte == '.') == 3 and @text[0].is_digit())
}

// A table that's copied from a spreadsheet has tabs, or commas and quotes, between its cells.
const separators = ascii_set(" \t\r,\"|")

pub fn split(line: Str) -> List<Word> {
  var words = List<Word>(), start = line.bytes.skip(0, separators)
  while start < line.size {
    size = line.bytes[start..].find_in(separators) else (line.size - start)
    words.push(Word { text: line[start..start + size], start })
    start = line.bytes.skip(start + size, separators)
  }

  words
}

pub fn join(words: [Word]) -> Text { words.map(word => word.text).join(" ") }
