// An event is one row of the list. In CMX 3600, which editing systems export, it looks like this:
//
//     002  B001  V  D 024  14:02:10:00 14:02:15:00 01:00:05:00 01:00:10:00
//
// That's its number, reel, tracks and transition, and then its start and end in the source and in
// the record, which is the finished film. A plain table needs only the reel and the timecodes.
import unicode
import ./cells { Row }
import ./timecode { Label, Mode }
import ./tracks { Track }
import ./words { Word }

pub type Transition = cut | dissolve(frames: u32) | wipe(frames: u32) | key_background | key

// How long the shot before has to keep running underneath this one.
pub fn Transition.blended_frames(self) -> Int {
  match self {
    :dissolve(frames) | :wipe(frames) => frames
    else => 0
  }
}

// A timecode, with the way that it was written.
pub data Stamp { label: Label, word: Word }

pub fn Stamp.is_marked_drop(self) -> Bool { @word.text.has(';') }

pub data Times { start: Stamp, end: Stamp }

pub fn Times.is_marked_drop(self) -> Bool { @start.is_marked_drop() or @end.is_marked_drop() }

// A speed change, from an M2 line. The source plays from `entry` at this many thousandths of a
// frame a second, which is negative for reverse and zero for a freeze.
pub data Speed { line: Size, thousandths: i32, entry: Stamp }

pub data Event {
  line: Size,
  number: Text = "",
  reel: Text,
  tracks: List<Track> = [:picture],
  transition: Transition = :cut,
  source: Times,
  record: Times,
  clip: Text = "",
  file_name: Text = "",  // This is from a REEL line, and stands in for a missing clip name.
  speed: Speed? = none,
  stray_speeds: List<Speed> = [],  // These start outside the source, so they aren't applied.
  source_mode: Mode? = none,  // This is set if the reel isn't counted the same way as the record.
  stated_mode: Mode? = none,  // This is what the nearest FCM line above says.
}

// Black is made by the editing system, so it needs no footage.
pub fn Event.is_black(self) -> Bool { @reel.upper_ascii() is "BL" | "BLK" | "BLACK" }

// A key counts as picture, and so does a row that names no track.
pub fn Event.has_picture(self) -> Bool {
  @tracks.is_empty() or @tracks.has(:picture) or @tracks.has(:key)
}

// It takes no time in the film, like the row that a dissolve usually leaves.
pub fn Event.is_empty(self) -> Bool { @record.start.label == @record.end.label }

// AX stands for any file that has no reel. Once a list is read, a file that has a name has it in
// its reel, as in AX C0001.MP4.
pub fn Event.is_plain_ax(self) -> Bool { @reel.upper_ascii() == "AX" }

pub fn Event.is_named_file(self) -> Bool {
  not @clip.is_empty() and unicode.name_key(@reel) == unicode.name_key("AX {@clip}")
}

// Why a row can't be read as an event.
pub type Unreadable =
  | timecode_count(Size)
  | bad_timecode(Word)
  | no_reel
  | hash_mark(Text)
  | bad_columns(Text)
  | bad_speed
  | speed_without_event

pub fn parse(line: Size, row: Row) -> Event {
  if row.words.first() is some(first) and first.text.starts_with("#") {
    fail Unreadable.hash_mark(first.text)
  }

  places = words.timecodes(row.words)
  [source_in, source_out, record_in, record_out] =
    places else fail Unreadable.timecode_count(places.size)
  source = Times { start: stamp(source_in), end: stamp(source_out) }
  record = Times { start: stamp(record_in), end: stamp(record_out) }

  lead = row.words.filter(word => word.start < source_in.start)
  is_table = lead.last() is some(last)
    and row.cell_of(last) < row.cell_of(source_in) < row.cell_of(record_out)
    and (row.cell_of(source_in) < row.cell_of(source_out) or not is_lined_up(row, lead))
  if is_table and lacks_its_reel(row, lead) { fail Unreadable.no_reel }
  before = if is_table {
    with_whole_name(row, lead, row.text[lead[lead.size - 1].end()..source_in.start].has('\t'))
  } else {
    lead
  }

  has_number = before.size > 1 and before[0].is_number()
  (reel, tracks, transition) = read_columns(row, before[Int(has_number)..])

  Event {
    line,
    number: if has_number { before[0].text } else { "" },
    reel,
    tracks: tracks.map(track => if track == :picture and transition == :key {
      :key
    } else {
      track
    }),
    transition,
    source,
    record,
    clip: row.join(row.words.filter(word => word.start > record_out.start)),
  }
}

pub fn stamp(word: Word) -> Stamp {
  Stamp { label: timecode.parse(word.text) else fail Unreadable.bad_timecode(word), word }
}

// Tabs may only line up a CMX row, and leave its number in one cell with its reel.
fn is_lined_up(row: Row, lead: [Word]) -> Bool {
  lead is [number, reel, ..]
    and number.is_number()
    and number.text.size >= 3
    and row.cell_of(number) == row.cell_of(reel)
    and read_cmx_columns(row, lead[1..]) is not none
}

// The cell after the event's number is empty, and nothing but tracks comes after that.
fn lacks_its_reel(row: Row, lead: [Word]) -> Bool {
  lead[0].is_number()
    and row.cell_of(row.words[1]) > row.cell_of(lead[0]) + 1
    and lead[1..].all(word => tracks.parse(word.text) is not none)
}

// Makes the reel's cell into one word, so that no part of a name such as Card A or 12 Main is taken
// for another column. A last cell that has a whole CMX row's columns is left as it is.
fn with_whole_name(row: Row, lead: [Word], is_tabbed: Bool) -> List<Word> {
  cells = row.in_cells(lead)
  var columns = List<Word>()
  for at, cell in cells {
    may_be_reel = columns.is_empty() or (columns is [only] and only.is_number())
    if may_be_reel and not (at == cells.size - 1 and has_cmx_columns(cell, is_tabbed)) {
      columns.push(Word { ..cell[0], text: row.join(cell) })
    } else {
      columns.extend(cell)
    }
  }

  columns
}

// Nothing but codes may follow the tracks, so Cam A Week 1 isn't a wipe. Commas and bars don't line
// anything up, so between those it takes a number or a V to tell a CMX row from a name.
fn has_cmx_columns(cell: [Word], is_tabbed: Bool) -> Bool {
  for at in 1..cell.size {
    rest = cell[at + 1..]
    if tracks.parse(cell[at].text) is none or read_transition(rest) is none { continue }
    return rest.all(word => is_code(word.text.upper_ascii()))
      and (is_tabbed or cell[0].is_number() or cell[at].text.upper_ascii().has('V'))
  }

  false
}

fn is_code(text: Str) -> Bool {
  text is "C" | "D" | "WIPE" | "K" | "KB" | "KO" | "B" | "O" | "(F)"
    or (text.strip_prefix("W") else text).bytes.all(byte => byte.is_digit())
}

fn read_columns(row: Row, columns: [Word]) -> (Text, List<Track>, Transition) {
  reel = columns.first() else fail Unreadable.no_reel
  if columns.size == 1 { return (reel.text, [:picture], :cut) }
  if columns.size == 2 and tracks.parse(columns[1].text) is some(named) {
    return (reel.text, named, :cut)
  }

  read_cmx_columns(row, columns) else fail Unreadable.bad_columns(row.join(columns[1..]))
}

// A reel's name may have spaces, so it runs up to the first word that can begin the other columns.
fn read_cmx_columns(row: Row, columns: [Word]) -> (Text, List<Track>, Transition)? {
  for at in 1..columns.size {
    named = tracks.parse(columns[at].text) else continue
    transition = read_transition(columns[at + 1..]) else continue
    return (row.join(columns[..at]), named, transition)
  }

  none
}

fn read_transition(columns: [Word]) -> Transition? {
  codes = columns.map(word => word.text.upper_ascii())
  match codes {
    ["C"] => :cut
    ["D", frames] => :dissolve(try frame_count(frames))
    [pattern, frames] if pattern.starts_with("W") => :wipe(try frame_count(frames))
    ["KB", ..] | ["K", "B", ..] => :key_background
    ["K", ..] | ["KO", ..] => :key
    else => none
  }
}

fn frame_count(text: Str) -> u32? { u32.of(try text.parse_digits(10)) }
