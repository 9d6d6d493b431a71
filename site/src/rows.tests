import ./helpers { frames_by_reel, picture_of, problem_lines, pulled, sheet_of, times }

fn read(row: Str) -> Event { parse(1, Row(row)) }

test "a CMX row is read column by column" {
  event = read("002  B001  AA/V  D 024  {times}")
  expect (event.number, event.reel) == ("002", "B001")
  expect event.tracks == [:picture, :sound(1), :sound(2)]
  expect event.transition == :dissolve(24)
  expect event.source.start.word == Word { text: "14:02:10:00", start: 24 }
  expect event.source.end.label.seconds == 15
  expect (event.record.start.label.seconds, event.record.end.label.seconds) == (5, 10)
}

test "a plain table needs only a reel and four timecodes" {
  event = read("A001{each(" ", "\t", ",")}{times}")
  expect (event.number, event.reel, event.transition) == ("", "A001", :cut)
  expect event.tracks == [:picture]
  expect read("7 A001 {times} Wide shot").clip == "Wide shot"
  expect read("A001 {times.replace(":", ".")}").record.end.label.seconds == 10
  expect read("7 {times}").reel == "7"
  expect read("7 A001 A2 {times}").tracks == [:sound(2)]
}

test "a reel's name may have spaces, and words that look like tracks" {
  expect read("001 TAPE A V C {times}").reel == "TAPE A"
}

test "wipes and keys are read, and a key goes on its own track" {
  expect read("001 A001 V W001 030 {times}").transition == :wipe(30)
  expect read("001 A001 V {each("K B", "KB")} {times}").tracks == [:picture]
  expect read("001 A001 V {each("K", "K 010", "K O 010")} {times}").tracks == [:key]
}

test "a row that can't be read says what's wrong with it" {
  expect read("001 A001 V C 14:02:10:00 14:02:15:00") fails :timecode_count(2)
  expect read("001 A001 V C {times} 00:00:05:00") fails :timecode_count(5)
  expect read("001 A001 V C {times}7") fails :bad_timecode(_)
  expect read(times) fails :no_reel
  expect read("001 A001 V D {times}") fails :bad_columns("V D")
  expect read("001 A001 X C {times}") fails :bad_columns("X C")
}

test "only BL, BLK and BLACK are black, whatever their capitals" {
  expect read("{each("BL", "bl", "BLK", "Black")} {times}").is_black()
  expect not read("{each("B", "BL1", "BLUE", "BLACKMAGIC", "AX")} {times}").is_black()
}

test "a number isn't taken for the reel when the reel's cell is empty" {
  expect read("2,,{each("", "V,")}{times.replace(" ", ",")}") fails :no_reel
}

// Each could be mistaken for another column.
const parts_of_names = ["Card", "A", "B2", "V", "AA", "12", "NONE"]
type Part = Int where 0 <= it <= 6

test "a table's row gives back the cells that it was written from" (
  first: Part,
  second: Part,
  is_numbered: Bool,
  is_quoted: Bool,
) {
  name = "{parts_of_names[first]} {parts_of_names[second]}"
  (columns, on): (List<Text>, List<Track>) =
    each(([], [:picture]), (["A2"], [:sound(2)]), (["A2", "D 024"], [:sound(2)]))
  number: List<Text> = if is_numbered { ["7"] } else { [] }
  cells = (number + [name] + columns + times.words().list().map(time => "{time}")).map(
    cell => if is_quoted { "\"{cell}\"" } else { cell }
  )
  event = read(cells.join(each("\t", ",", " | ")))
  expect (event.number, event.reel, event.tracks) == (number.join(""), name, on)
}

test "tabs that only line up a CMX row's columns don't make it a table" {
  lead = each("7 A001 A2 C", "7\t\tA001\tA2\tC", "7\tA001 A2 C")
  event = read("{lead}\t{times.replace(" ", each(" ", "\t"))}")
  expect (event.number, event.reel, event.tracks) == ("7", "A001", [:sound(2)])
}

test "a comma in a quoted name doesn't end its cell" {
  expect read("\"Day 2, B\",{times.replace(" ", ",")}").reel == "Day 2 B"
}

// Each could be mistaken for a number, tracks or a transition.
const first_parts = ["Cam", "12", "A", "Interview"]
const later_parts = ["A", "B2", "AA", "12", "C", "D", "K", "W1", "Week", "Kitchen"]
type FirstPart = Int where 0 <= it <= 3
type LaterPart = Int where 0 <= it <= 9
type LaterParts = List<(Bool, LaterPart)> where it.size <= 3

// `inner` is a mark that would divide another kind of table.
table Divider | mark: Str | inner: Str {
  tab         | "\t"      | ", "
  bar         | " | "     | ","
  comma       | ","       | "|"
}

test "a table's names are their whole cells, however its timecodes are laid out" (
  first: FirstPart,
  later: LaterParts,
  is_numbered: Bool,
) {
  divider = each(Divider.all)
  parts =
    later.map(((is_marked, at)) => (if is_marked { divider.inner } else { " " }, later_parts[at]))
  name = "{first_parts[first]}{parts.map(((gap, part)) => "{gap}{part}").join("")}"
  (columns, on): (List<Text>, List<Track>) =
    each(([], [:picture]), (["A2"], [:sound(2)]), (["V", "C"], [:picture]))

  // README.md gives these limits: a number alone, and a whole CMX row's columns in the last cell.
  if name == "12" and not is_numbered { return }
  is_last = columns.is_empty() and (divider == :tab or name.starts_with("12"))
  has_a_code = parts.any(part => part.1 is "C" | "D" | "K" | "W1")
  if is_last and has_a_code and parts.last()?.1 is some("C" | "D" | "K" | "W1" | "12") { return }

  [a, b, c, d] = times.words().list() else panic("there are four timecodes")
  stamps: List<Text> = each([a, b, c, d], ["{a} - {b}", "{c} - {d}"], ["{a}, {b}", "{c} {d}"])
  number: List<Text> = if is_numbered { ["7"] } else { [] }
  event = read((number + [name] + columns + stamps + [name]).join(divider.mark))
  expect (event.number, event.reel, event.tracks) == (number.join(""), name, on)
  expect event.transition == :cut and event.clip == name
}

test "a CMX row is still one when a table's marks come before its timecodes" {
  (transition, read_as): (Text, Transition) = each(
    ("C", :cut),
    ("D 24", :dissolve(24)),
    ("W001 030", :wipe(30)),
    ("K B (F)", :key_background),
  )
  [a, b, c, d] = times.words().list() else panic("there are four timecodes")
  row = each(
    "007 A001 A2 {transition},{a},{b},{c},{d}",
    "007,A001 V {transition},{a},{b},{c},{d}",
    "007\tA001 A2 {transition}\t{a} {b}\t{c} {d}",
    "007  A001\tA2\t{transition}\t{a} {b}\t{c} {d}",
    "007,\tA001,\tA2,\t{transition},\t{a},\t{b},\t{c},\t{d}",
    "\t007,A001,A2,{transition},{a},{b},{c},{d}\t",
  )
  event = read(row)
  expect (event.number, event.reel, event.transition) == ("007", "A001", read_as)
}

const dotted_parts = ["2026", "26", "01", "4", "001", "A", "B2", "mov"]
type DottedPart = Int where 0 <= it <= 7

test "a name with dots is a reel or a clip, unless it's written just as a timecode is" (
  parts: (DottedPart, DottedPart, DottedPart, DottedPart),
) {
  pieces = [parts.0, parts.1, parts.2, parts.3].map(at => dotted_parts[at])
  name = pieces.join(".")
  stamps = times.replace(":", each(":", "."))
  (reel, clip): (Text, Text) = each((name, ""), ("A001", name), (name, name))
  row = "7 {reel} V C {stamps} {clip}".replace(" ", each(" ", "\t", ","))
  if pieces[0] is "26" | "01" | "4" and pieces[1..].all(piece => piece is "26" | "01") {
    expect read(row) fails :timecode_count(_)
  } else {
    event = read(row)
    expect (event.reel, event.clip, event.source.start.label.hours) == (reel, clip, 14)
  }
}

test "a mistyped timecode with dots isn't taken for a name" {
  dotted = times.replace(":", ".")
  expect read("A001 {dotted.replace("14.02.10.00", "14.02.10.0")}") fails :bad_timecode(_)
  expect read("A001 {dotted}0") fails :bad_timecode(_)
  expect read(
    "A001 {dotted.replace("14.02.15.00", "14.02.15.0")} 00.00.05.00"
  ) fails :timecode_count(5)
}

test "a table's reel keeps its whole name, and its picture" {
  weeks = """
    1,Cam A Week 1,10:00:00:00,10:00:02:00,01:00:00:00,01:00:02:00
    2,Cam A Week 2,10:00:00:00,10:00:02:00,01:00:02:00,01:00:04:00
    """
  tabbed = """
    1\tInterview, A\t10:00:00:00\t10:00:02:00\t01:00:00:00\t01:00:02:00
    Cam A\t10:00:00:00 - 10:00:02:00\t01:00:02:00 - 01:00:04:00
    """
  (list, first, second) =
    each((weeks, "Cam A Week 1", "Cam A Week 2"), (tabbed, "Cam A", "Interview, A"))
  expect frames_by_reel(each(sheet_of(list, :fps24), picture_of(list)))
    == [("{first}", 48), ("{second}", 48)]
  expect problem_lines(list, :fps24).is_empty()
}

test "a reel can be named by its date" {
  list = """
    001 2026.01.04.A V C     10:00:00:00 10:00:02:00 01:00:00:00 01:00:02:00
    002 B001         V D 240 11:00:00:00 11:00:02:00 01:00:02:00 01:00:04:00
    """
  expect frames_by_reel(sheet_of(list, :fps24)) == [("2026.01.04.A", 288), ("B001", 48)]
  expect problem_lines(list, :fps24) == [[2]]

  fitting = list.replace("240", "048")
  expect frames_by_reel(sheet_of(fitting, :fps24)) == [("2026.01.04.A", 96), ("B001", 48)]
  expect problem_lines(fitting, :fps24).is_empty()
}

test "cards that a spreadsheet calls Roll B1 and Roll B2 are two cards" {
  reels = pulled("""
    Roll B1,10:00:00:00,10:00:02:00,01:00:00:00,01:00:02:00
    Roll B2,10:00:00:00,10:00:02:00,01:00:02:00,01:00:04:00
    """)
  expect reels.map(reel => (reel.name, reel.frames)) == [("Roll B1", 50), ("Roll B2", 50)]
}
