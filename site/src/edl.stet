// Reads a whole edit decision list. Nothing here depends on the frame rate, so one reading can be
// checked at every rate.
import ./cells { Row }
import ./event { Event, Unreadable }
import ./names { Naming }
import ./rows
import ./settling
import ./speeds { Change }
import ./timecode { Mode }
import ./tracks
import ./words { Word }

// What a line says. A Size is the position of an event in the list.
pub type Meaning =
  | title(Text)
  | another_title
  | record_mode(Mode)
  | source_mode(Mode)
  | event(Size)
  | speed(Size)
  | clip_name(Size)
  | file_name(Size)
  | more_sound(Size)
  | comment
  | unknown
  | unreadable(Unreadable)

// Lines count from 1, as they do in the editor. `names` has each way to read a clip's name that's
// written on the line, even if no row keeps it.
pub data Line { key number: Size, text: Text, meaning: Meaning, names: List<Text> }

pub fn Line.says_drop_frame(self) -> Bool { @meaning is :record_mode(:drop) | :source_mode(:drop) }

// Blank lines are left out. `mode` is how the list says that its record timecode is counted.
pub data Edl {
  title: Text? = none,
  mode: Mode? = none,
  events: List<Event> = [],
  lines: List<Line> = [],
}

pub fn Edl.line(self, number: Size) -> edit Line? {
  @lines.get(@lines.partition_point(line => line.number < number))
}

pub fn Edl.unreadable_lines(self) -> List<Size> {
  claim every number: Size {
    result.has(number)
      == any line in @lines { line.number == number and line.meaning is :unreadable(_) }
  }

  @lines.filter(line => line.meaning is :unreadable(_)).map(line => line.number)
}

pub fn read(text: Str) -> Edl {
  claim has_its_events(result.lines, result.events)
  claim settling.are_settled(result.events)

  // A row never vanishes. It's an event or a speed change, or else it's marked as unreadable.
  claim every index, line in text.lines() { is_accounted_for(line, index + 1, result.lines) }

  var reader = Reader {}
  for index, line in text.lines() {
    // Later notes change the events, but never move them or their lines.
    invariant has_its_events(reader.edl.lines, reader.edl.events)
    invariant every done, earlier in text.lines()[..index] {
      is_accounted_for(earlier, done + 1, reader.edl.lines)
    }

    plain = with_plain_spaces(line)
    row = Row(plain)
    if row.words.is_empty() { continue }
    meaning = reader.read_line(index + 1, row) catch why { :unreadable(why) }
    var written = names.in_note(row)
    if meaning is :event(at) { written.append(names.at_the_end(reader.edl.events[at], row)) }
    reader.edl.lines.push(Line { number: index + 1, text: line, meaning, names: written })
  }

  reader.end_edit()
  var edl = take reader.edl
  if edl.events.any(event => event.record.is_marked_drop()) { edl.mode = :drop }
  settling.settle_reels(edit edl.events)
  edl
}

// A line that's explained as an event really is one of the list's events.
spec fn has_its_events(lines: [Line], events: [Event]) -> Bool {
  every line in lines {
    if line.meaning is :event(at) { at < events.size and events[at].line == line.number }
  }
}

spec fn is_accounted_for(text: Str, number: Int, lines: [Line]) -> Bool {
  if is_row(with_plain_spaces(text), words.split(with_plain_spaces(text))) {
    any line in lines {
      line.number == number and line.meaning is :event(_) | :speed(_) | :unreadable(_)
    }
  } else {
    true
  }
}

// A row has something like a timecode, and doesn't begin as a comment or a heading does. With all
// four timecodes, a word such as #12 or #N/A doesn't make a comment, nor REEL a file's name.
spec fn is_row(text: Str, row: [Word]) -> Bool {
  timecodes = row.count(word => word.resembles_timecode())
  timecodes > 0
    and (not row[0].text.upper_ascii().starts_with("#") or (row[0].text != "#" and timecodes >= 4))
    and (names.of_file(text, row) is none or timecodes >= 4)
    and every mark in ["*", "SPLIT:", "TITLE:", "FCM:"] {
      not row[0].text.upper_ascii().starts_with(mark)
    }
}

spec fn keeps_lines(before: [Event], after: [Event]) -> Bool {
  before.size <= after.size and every at, event in before { after[at].line == event.line }
}

// Nothing has changed, except that M2 lines have been given their rows.
spec fn differ_in_speeds(before: [Line], after: [Line]) -> Bool {
  before.size == after.size and every at, line in after {
    identical(line, before[at])
      or (line.number == before[at].number
        and before[at].meaning == awaiting_a_row
        and line.meaning is :speed(_))
  }
}

// E-mail and old files bring invisible characters. Each becomes as many spaces as it had bytes, so
// that the words stay where they are.
fn with_plain_spaces(line: Str) -> Text {
  line.replace("\u{a0}", "  ").replace("\u{feff}", "   ").replace("\u{1a}", " ")
}

// An edit such as a dissolve takes several rows that share a number, and the notes below are about
// them all. `edit_start` is the position of the first event in the latest edit, and `changes` has
// its M2 lines.
type Reader {
  edl: Edl = Edl {},
  edit_start: Size = 0,
  changes: List<Change> = [],
  naming: Naming = Naming(0),
  stated_mode: Mode? = none,
}

fn Reader.read_line(edit self, number: Size, row: Row) -> Meaning {
  claim keeps_lines(old @edl.events, @edl.events) and differ_in_speeds(old @edl.lines, @edl.lines)
  claim if succeeds and result is :event(at) {
    at < @edl.events.size and @edl.events[at].line == number
  }

  claim if succeeds and is_row(row.text, row.words) {
    result is :event(_) | :unreadable(:speed_without_event)
  }

  text = row.text
  first = row.words[0].text.upper_ascii()
  timecodes = row.words.count(word => word.resembles_timecode())
  if timecodes >= 4 { @naming.pass_a_row() }

  if first.starts_with("*") {
    return :clip_name(@naming.read_heading(text, edit @edl.events) else return :comment)
  }

  if first.starts_with("SPLIT:") { return :comment }
  if first.starts_with("#") and (row.words[0].text == "#" or timecodes < 4) { return :comment }
  if first.starts_with("TITLE:") { return @read_title(words.after_colon(text)) }
  if first.starts_with("FCM:") { return @read_mode(text.upper_ascii()) }
  if first == "M2" and timecodes < 4 { return @read_speed(number, row) }
  if first == "AUD" and timecodes == 0 { return @read_more_sound(row.words[1..]) }
  if timecodes < 4 and names.of_file(text, row.words) is some(name) {
    return :file_name(@naming.name_file(name, edit @edl.events) else return :comment)
  }

  if words.begin_with(row.words, "EFFECTS NAME IS") and timecodes == 0 { return :comment }

  // Avid begins its notes about the sources with >>>.
  if timecodes == 0 and not row.words[0].is_number() {
    return if text.trim().starts_with(">") { :comment } else { :unknown }
  }

  // The notes below a row that can't be read are about it, and not about the edit above.
  @add_event(rows.parse(number, row) catch why {
    @end_edit()
    fail why
  })
}

fn Reader.read_title(edit self, title: Str) -> Meaning {
  if @edl.title is not none { return :another_title }
  @edl.title = title
  :title(title)
}

// The first FCM line is about the record. One further on is about the sources that follow it.
fn Reader.read_mode(edit self, text: Str) -> Meaning {
  if not text.contains("DROP") { return :unknown }
  mode: Mode = if text.contains("NON") { :non_drop } else { :drop }
  @stated_mode = mode
  if @edl.mode is none and @edl.events.is_empty() {
    @edl.mode = mode
    return :record_mode(mode)
  }

  :source_mode(mode)
}

fn Reader.add_event(edit self, take event: Event) -> Meaning {
  event.stated_mode = @stated_mode
  event.source_mode = settling.mode_of_row(event, @edl.mode)
  if event.number.is_empty() or @edl.events.last()?.number != event.number { @end_edit() }

  @naming.add_row(event, @edl.events.size)
  @edl.events.push(event)
  :event(@edl.events.size - 1)
}

// Which row an M2 line belongs to may depend on the rest of its edit, so it has none until that
// ends. If no row takes it then, it stays as it is.
const awaiting_a_row = Meaning.unreadable(:speed_without_event)

fn Reader.read_speed(edit self, number: Size, row: Row) -> Meaning {
  @changes.push(speeds.parse(number, row))
  awaiting_a_row
}

fn Reader.end_edit(edit self) {
  claim differ_in_speeds(old @edl.lines, @edl.lines)
  claim @edl.events.size == (old @edl.events).size and every at, shot in @edl.events {
    identical(shot, Event {
      ..(old @edl.events)[at],
      speed: shot.speed,
      stray_speeds: shot.stray_speeds,
    })
  }

  for pairing in speeds.pair_up(@changes, @edl.events[@edit_start..]) {
    (speed, at) = (pairing.speed, @edit_start + pairing.row)
    edit shot = @edl.events[at]
    if pairing.is_stray { shot.stray_speeds.push(speed) } else { shot.speed = speed }
    edit line = @edl.line(speed.line) else panic("an M2 line is one of the list's")
    if line.meaning != awaiting_a_row { panic("an M2 line is only paired once") }
    line.meaning = :speed(at)
  }

  @changes.clear()
  @edit_start = @edl.events.size
  @naming = Naming(@edit_start)
}

// CMX 3600 has no code for the third and fourth channels, so a line such as `AUD 3 4` adds them.
fn Reader.read_more_sound(edit self, channels: [Word]) -> Meaning {
  if @edl.events.size == @edit_start { return :unknown }
  at = @edl.events.size - 1
  added = tracks.parse(channels.map(word => "A{word.text}").join("")) else return :unknown
  last = @edl.events[at]
  widened = tracks.in_order(last.tracks + added)

  // The shot that a dissolve leaves is on the same channels, and has to run on underneath it.
  is_blend = last.transition.blended_frames() > 0
  if is_blend and at > @edit_start and @edl.events[at - 1].tracks == last.tracks {
    @edl.events[at - 1].tracks = widened
  }

  @edl.events[at].tracks = widened
  :more_sound(at)
}
