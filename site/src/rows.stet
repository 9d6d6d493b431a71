// Reads a row as an event, whether it's from a CMX list or a plain table.
import ./cells { Row }
import ./codes
import ./event { Event, Stamp, Times, Transition, Unreadable }
import ./tracks { Track }
import ./words { Word }

pub fn parse(line: Size, row: Row) -> Event {
  if row.words.first() is some(first) and first.text.starts_with("#") {
    fail Unreadable.hash_mark(first.text)
  }

  places = words.timecodes(row.words)
  [source_in, source_out, record_in, record_out] =
    places else fail Unreadable.timecode_count(places.size)
  source = Times { start: Stamp.read(source_in), end: Stamp.read(source_out) }
  record = Times { start: Stamp.read(record_in), end: Stamp.read(record_out) }

  columns = columns_before(row, places)
  has_number = columns.size > 1 and columns[0].is_number()
  (reel, tracks, transition) = read_columns(row, columns[Int(has_number)..])

  Event {
    line,
    number: if has_number { columns[0].text } else { "" },
    reel,
    tracks: tracks.map(track => if track == :picture and transition == :key {
      :key
    } else {
      track
    }),
    transition,
    source,
    record,
    clip: row.join(row.words.filter(word => word.start > record_out.start)),
  }
}

// The columns before a row's four timecodes. Each is a word, or else one of a table's whole cells.
fn columns_before(row: Row, timecodes: [Word]) -> List<Word> {
  lead = row.words.filter(word => word.start < timecodes[0].start)
  whole = whole_cells(row, lead, timecodes)
  if whole.is_empty() { return lead }
  if lacks_its_reel(row, lead) { fail Unreadable.no_reel }
  whole.map(cell => as_one_word(row, cell)) + lead[whole.sum(cell => cell.size)..]
}

// Tells a table's row from a CMX row. In a table, the number and the reel are whole cells, so that
// no part of a name such as Card A or 12 Main is taken for another column. This returns those
// cells. A CMX row has none, though it may have tabs, commas or bars.
fn whole_cells(row: Row, lead: [Word], timecodes: [Word]) -> List<List<Word>> {
  last = lead.last() else return []
  (source_in, source_out, record_out) = (timecodes[0], timecodes[1], timecodes[3])

  // A table has a border before its timecodes, and at least one among them.
  if not (row.cell_of(last) < row.cell_of(source_in) < row.cell_of(record_out)) { return [] }

  // Tabs that only line up a CMX row leave its start with its end, and its number with its reel.
  cells = row.in_cells(lead)
  is_lined_up = row.cell_of(source_in) == row.cell_of(source_out)
    and cells[0] is [number, _, ..]
    and is_a_cmx_number(number)
    and codes.find(lead[1..]) is not none
  if is_lined_up { return [] }

  // All of a CMX row's columns may be in the last cell. It takes nothing but codes after its
  // tracks, so Cam A Week 1 isn't a wipe. Commas and bars don't line anything up, so between those
  // it also takes a number or a V to tell it from a name such as Cam A C.
  last_cell = cells[cells.size - 1]
  is_tabbed = row.text[last.end()..source_in.start].has('\t')
  ends_as_cmx = codes.find(last_cell) is some(found)
    and found.is_exact
    and (is_tabbed or last_cell[0].is_number() or last_cell[found.at].text.upper_ascii().has('V'))

  number_and_reel = if as_one_word(row, cells[0]).is_number() { 2 } else { 1 }
  cells[..min(number_and_reel, cells.size - Int(ends_as_cmx))]
}

// CMX pads an event's number to three digits or more, as in 007. A shorter one that shares its cell
// is likelier to begin a name, as in 12 Main.
fn is_a_cmx_number(word: Word) -> Bool { word.is_number() and word.text.size >= 3 }

fn as_one_word(row: Row, cell: [Word]) -> Word {
  Word { text: row.join(cell), start: cell[0].start }
}

// The cell after the event's number is empty, and nothing but tracks comes after that.
fn lacks_its_reel(row: Row, lead: [Word]) -> Bool {
  lead[0].is_number()
    and row.cell_of(row.words[1]) > row.cell_of(lead[0]) + 1
    and lead[1..].all(word => tracks.parse(word.text) is not none)
}

fn read_columns(row: Row, columns: [Word]) -> (Text, List<Track>, Transition) {
  reel = columns.first() else fail Unreadable.no_reel
  if columns.size == 1 { return (reel.text, [:picture], :cut) }
  if columns.size == 2 and tracks.parse(columns[1].text) is some(named) {
    return (reel.text, named, :cut)
  }

  found = codes.find(columns) else fail Unreadable.bad_columns(row.join(columns[1..]))
  (row.join(columns[..found.at]), found.tracks, found.transition)
}
