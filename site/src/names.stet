// Clips' names: how they're written, which rows take them, and all those that a line has, whether
// or not any row takes them.
import ./cells { Row }
import ./event { Event, reel_of_file }
import ./words { Word }

// In an edit that goes from one clip to another, FROM names the first and TO or KEY the second.
type Heading = from | to

fn heading_of(text: Str) -> Heading? {
  match words.single_spaced(without_marks(text.cut(':').0)).upper_ascii() {
    "FROM CLIP NAME" | "CLIP NAME" => :from
    "TO CLIP NAME" | "KEY CLIP NAME" => :to
    else => none
  }
}

// A comment begins with a star, and an e-mail or a spreadsheet adds marks of its own.
const marks = ascii_set_where(c => c is not '0'..='9' | 'A'..='Z' | 'a'..='z')

fn without_marks(text: Str) -> Str { text[text.bytes.skip(0, marks)..] }

// A REEL line has its name after the words IS CLIP, and the name keeps its commas and quotes. Only
// a line that begins just as this one does can name a row.
pub fn of_file(text: Str, row: [Word]) -> Str? {
  if row.size > 4 and words.begin_with(row, "REEL AX IS CLIP") {
    text[row[3].end()..]
  } else {
    none
  }
}

// It takes less to hold a card, since that can't lose footage. Any reel will do, after any marks.
fn on_any_reel_line(row: Row) -> Str? {
  if not without_marks(row.text).upper_ascii().starts_with("REEL") { return none }
  for at in 1..row.words.size {
    pair = row.words[at - 1..at + 1]
    if row.join(pair).upper_ascii() == "IS CLIP" { return row.text[pair[1].end()..] }
  }

  none
}

// Gives one edit's names to its rows. A heading is about the rows since the last names, which begin
// at `start`, and `taken` has the headings that those rows have had. `file_above` is the latest
// row, if it's on AX and has had no REEL line.
pub type Naming { start: Size, taken: List<Heading> = [], file_above: Size? = none }

pub fn Naming.new(start: Size) -> Naming { Naming { start } }

// A REEL line below any row is about that one, even if it's struck out.
pub fn Naming.pass_a_row(edit self) { @file_above = none }

pub fn Naming.add_row(edit self, event: Event, at: Size) {
  if not @taken.is_empty() { self = Naming(at) }
  if event.is_plain_ax() { @file_above = at }
}

// Returns the first row that takes the name. A heading that comes again is left over from a row
// that's gone, so it changes nothing.
pub fn Naming.read_heading(edit self, text: Str, edit events: [Event]) -> Size? {
  heading = try heading_of(text)
  if @taken.has(heading) { return none }

  var rows = List<Size>()
  for at in @start..events.size { rows.push(at) }
  takes_either = rows.size == 1 and @taken.is_empty()
  named = rows.filter(at => takes_either or heading_for(events[at]) == heading)
  if named.is_empty() { return none }
  @taken.push(heading)

  // A REEL line's name stands, once a later cut has come between its row and this line.
  last_cut = rows.last_where(at => heading_for(events[at]) == :from) else @start
  renamed = named.filter(at => at >= last_cut or events[at].file_name.is_empty())
  for at in renamed { events[at].clip = words.after_colon(text) }
  try renamed.first()
}

fn heading_for(event: Event) -> Heading {
  if event.transition is :dissolve(_) | :wipe(_) | :key { :to } else { :from }
}

// Returns the row that takes a REEL line's name.
pub fn Naming.name_file(edit self, name: Str, edit events: [Event]) -> Size? {
  at = try @file_above.take()
  events[at].file_name = words.single_spaced(name)
  at
}

// A REEL line's name stands in for a missing one. Two files on AX share no footage, so each that
// has a name is a reel.
pub fn settle(edit event: Event) {
  if event.clip.is_empty() { event.clip = event.file_name }
  if event.is_plain_ax() and not event.clip.is_empty() { event.reel = reel_of_file(event.clip) }
}

// The name under a heading or on a REEL line, without and with any cells and quotes around it.
pub fn in_note(row: Row) -> List<Text> {
  noted = if heading_of(row.text) is none { on_any_reel_line(row) } else { row.text.cut(':').1 }
  name = noted else return []
  different(name.split('\t').list().map(cell => without_borders(cell)) + [Text(name)])
}

fn without_borders(cell: Str) -> Text {
  found = words.split(cell)
  [first, ..] = found else return ""
  cell[first.start..found[found.size - 1].end()]
}

// A table may have other columns at the end, so each of them could be the name.
pub fn at_the_end(event: Event, row: Row) -> List<Text> {
  last = event.record.end.word
  tail = if row.cell_of(last) > 0 { row.words.filter(word => word.start > last.start) } else { [] }
  different(row.in_cells(tail).map(cell => row.join(cell)) + [event.clip])
}

fn different(found: [Text]) -> List<Text> {
  Set.of(found.map(name => words.single_spaced(name)).filter(name => not name.is_empty())).keys()
}
