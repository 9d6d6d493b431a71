// Names are compared by their keys. There are three kinds, and each ignores more than the last.
import unicode
import ./cells { Row }
import ./words

// This ignores capitals, and how an accent is encoded. Rows with the same key are on one reel. A
// tick is saved under it too, so it outlasts an edit that changes the capitals of its reel's name.
pub fn of_reel(name: Str) -> Text { unicode.name_key(name) }

// This ignores spare spaces too. A list is read with single spaces, and a name that's typed on a
// card has to match it.
pub fn for_cards(name: Str) -> Text { of_reel(words.single_spaced(name.replace("\u{a0}", " "))) }

// This ignores commas, bars and quotes too, since an M2 line that has no tabs loses those in its
// reel's name.
pub fn for_speeds(name: Str) -> Text {
  row = Row(name)
  of_reel(row.join(row.words))
}
