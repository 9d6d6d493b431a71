import ./helpers { meanings, read_lines, times }
import ./tracks { Track }

test "every line that isn't blank has a meaning" {
  edl = read_lines([
    "\u{feff}TITLE: Reel 1: v2",
    "FCM: NON-DROP FRAME",
    "",
    "001\u{a0}A001 NONE C {times}",
    "AUD 3 4",
    "M2 A001 -048.5 14:02:10:00",
    "* FROM CLIP NAME: 12A take 3",
    "* Check 01:00:00:00 01:00:01:00 01:00:02:00 01:00:03:00",
    "Reel, source in, source out",
    "002 A001 V C",
    "TITLE: Reel 2",
  ])
  expect meanings(edl) == [
    :title("Reel 1: v2"), :record_mode(:non_drop), :event(0), :more_sound(0), :speed(0),
    :clip_name(0), :comment, :unknown, :unreadable(:timecode_count(0)), :another_title,
  ]
  expect edl.lines.map(line => line.number) == [1, 2, 4, 5, 6, 7, 8, 9, 10, 11]
  expect edl.events[0].tracks == [:sound(3), :sound(4)]
  expect edl.events[0].speed?.thousandths == -48_500
  expect edl.events[0].clip == "12A take 3"
}

test "the two sides of a dissolve get their own names and speeds" {
  edl = read_lines([
    "001 A001 V C 10:00:00:00 10:00:00:00 01:00:05:00 01:00:05:00",
    "001 A001 V D 024 {times}",
    "M2 A001 012.0 10:00:00:00",
    "* FROM CLIP NAME: Out",
    "* TO CLIP NAME: In",
  ])
  expect edl.events.map(event => event.clip) == ["Out", "In"]
  expect edl.events.map(event => event.speed is not none) == [true, false]
}

test "notes below an unreadable row aren't given to the event before it" {
  edl = read_lines([
    "001 A001 V C {times}",
    "002 A001 V C",
    "* FROM CLIP NAME: Two",
    "M2 A001 048.0 14:02:10:00",
  ])
  expect meanings(edl)[2..] == [:comment, :unreadable(:speed_without_event)]
  expect edl.events[0].clip == "" and edl.events[0].speed is none
}

test "a reel is the same however it's capitalized, and each AX file is a reel of its own" {
  edl = read_lines([
    "1 Card_a V C {times}",
    "2 CARD_A V C {times}",
    "3 AX V C {times}",
    "* FROM CLIP NAME: drone.mov",
    "4 AX V C {times}",
  ])
  expect edl.events.map(event => event.reel) == ["Card_a", "Card_a", "AX drone.mov", "AX"]
}

test "a reel can be counted differently from the record" {
  edl = read_lines([
    "FCM: DROP FRAME",
    "1 A V C {times}",
    "FCM: NON-DROP FRAME",
    "2 B V C {times}",
    "FCM: DROP FRAME",
    "3 B V C {times}",
    "4 C V C 14:02:10:00 14:02:15:00 01:00:05;00 01:00:10;00",
  ])
  expect edl.mode == :drop
  expect edl.events.map(event => event.source_mode) == [none, :non_drop, :non_drop, :non_drop]
}

test "semicolons say that a list is drop-frame" {
  expect read("A001 {times.replace(":", ";")}").mode == :drop
  expect read("A001 {times}").mode is none
}

test "any text can be read" (text: Text) { expect read(text).lines.size <= text.lines().size }

test "more sound channels go to both sides of a dissolve, and to no other row" {
  (before, tracks_before): (Text, List<Track>) =
    each(("2 A NONE C", [:sound(3)]), ("1 A NONE C", []), ("2 A V C", [:picture]))
  edl = read_lines(["{before} {times}", "2 B NONE D 012 {times}", "AUD 3"])
  expect edl.events.map(event => event.tracks) == [tracks_before, [:sound(3)]]
}

// The transitions of an edit's rows, and the heading that names the second, if there is one.
table Effect | first: Str | second: Str | heading: Str {
  cut        | "C"        | ""          | ""
  dissolve   | "C"        | "D 012"     | "TO"
  wipe       | "C"        | "W001 012"  | "TO"
  keyed      | "K B"      | "K 000"     | "KEY"
}

// A list that's edited by hand may repeat a number, or keep the names of rows that are struck out.
data Edit { is_renumbered: Bool, effect: Effect, is_struck_out: Bool }

test "each row keeps the clip name that was written for it" (edits: List<Edit>) {
  var lines = List<Text>(), names = List<Text>(), number = 1
  for at, one in edits {
    number += Int(one.is_renumbered)
    mark = if one.is_struck_out { "* " } else { "" }
    has_two_rows = one.effect != :cut
    lines.push("{mark}{number} AX V {one.effect.first} {times}")
    if has_two_rows {
      lines.push("{mark}{number} AX V {one.effect.second} {times}")
    }

    lines.push("* FROM CLIP NAME: from {at}")
    if has_two_rows { lines.push("* {one.effect.heading} CLIP NAME: to {at}") }

    if one.is_struck_out { continue }
    names.push("from {at}")
    if has_two_rows { names.push("to {at}") }
  }

  expect read_lines(lines).events.map(event => event.clip) == names
}

test "a dissolve that's on a row by itself takes the name of the clip that it goes to" {
  names = each("* FROM CLIP NAME: In", "* FROM CLIP NAME: Out\n* TO CLIP NAME: In")
  expect read("1 AX V D 012 {times}\n{names}").events[0].clip == "In"
}

test "a row can be left out on purpose, and Avid's notes are comments" {
  line =
    each("* A {times}", "*A {times}", "# A {times}", "#see 01:00:00:00", ">>> SOURCE A001 A001")
  expect meanings(read(line)) == [:comment]
}

test "a REEL line names the AX row just above it, and no other" {
  (row, name) = ("1 AX V C {times}", "REEL AX IS CLIP a.mov")
  (lines, clips): (List<Text>, List<Text>) = each(
    ([row, "M2 AX 048.0 14:02:10:00", "* A comment", name], ["a.mov"]),
    ([row, "1 AX V D 012 {times}", "EFFECTS NAME IS CROSS DISSOLVE", name], ["", "a.mov"]),
    ([row, name, "REEL AX IS CLIP b.mov"], ["a.mov"]),
    ([row, "> reel ax is clip Clip 1, at 10.22.33.mov"], ["Clip 1, at 10.22.33.mov"]),
    ([name, row], [""]),
    ([row, "1 A001 V C {times}", name], ["", ""]),
    ([row, "2 AX V C", name], [""]),
    ([row, "* {row}", name], [""]),
  )
  edl = read_lines(lines)
  expect edl.events.map(event => event.clip) == clips and not meanings(edl).has(:unknown)
}

test "a REEL line gives way to any other clip name" {
  (row, name, other) = ("1 AX V C {times}", "REEL AX IS CLIP a.mov", "* FROM CLIP NAME: b.mov")
  lines: List<Text> = each([row, name, other], [row, other, name], ["{row} b.mov", name])
  expect read_lines(lines).events[0].reel == "AX b.mov"
}

test "a clip name below a later cut leaves a REEL line's name alone" {
  (cut, dissolve) = ("1 AX V C {times}", "1 AX V D 012 {times}")
  (name, from, to) = ("REEL AX IS CLIP a", "* FROM CLIP NAME: b", "* TO CLIP NAME: c")
  (lines, clips): (List<Text>, List<Text>) = each(
    ([cut, name, cut, from], ["a", "b"]),
    ([cut, cut, name, cut, name, from], ["b", "a", "b"]),
    ([cut, name, "1 A001 A C {times}", from], ["a", "b"]),
    ([cut, name, "1 AX V K B {times}", "1 AX V K 000 {times}", from], ["a", "b", ""]),
    ([cut, name, dissolve, name, cut, dissolve, from, to], ["a", "a", "b", "c"]),
    ([cut, dissolve, name, cut, to, cut, from], ["", "a", "", "b"]),
  )
  expect read_lines(lines).events.map(event => event.clip) == clips
}

test "the names below a dissolve still replace those of its REEL lines" {
  edl = read_lines([
    "1 AX V C {times}",
    "REEL AX IS CLIP a",
    "1 AX V D 012 {times}",
    "REEL AX IS CLIP b",
    "* FROM CLIP NAME: c",
    "* TO CLIP NAME: d",
  ])
  expect edl.events.map(event => event.clip) == ["c", "d"]
}

test "a name that a later row's clip name replaces can be mended as the README says" {
  (cut, dissolve) = ("AX V C {times}", "AX V D 012 {times}")
  (name, from, to) = ("REEL AX IS CLIP a", "* FROM CLIP NAME: b", "* TO CLIP NAME: b")
  (written, mended) = each(
    ("1 {cut}\n{name}\n* 2 {cut}\n{from}", "1 {cut}\n{name}\n* 2 {cut}"),
    ("1 {dissolve}\n{name}\n1 {dissolve}\n{to}", "1 {dissolve}\n{name}\n2 {dissolve}\n{to}"),
    ("1 {cut} a\n1 {cut}\n{from}", "1 {cut} a\n2 {cut}\n{from}"),
  )
  expect read(written).events[0].reel == "AX b" and read(mended).events[0].reel == "AX a"
}

test "a clip name is explained by the row that took it" {
  row = "1 AX V C {times}"
  edl = read_lines([row, "REEL AX IS CLIP a", row, "* FROM CLIP NAME: b"])
  expect meanings(edl) == [:event(0), :file_name(0), :event(1), :clip_name(1)]
}

test "a row that has run onto a REEL or EFFECTS line doesn't vanish" {
  expect read("{each("REEL AX IS CLIP", "EFFECTS NAME IS")} X 2 A V C {times}").events.size == 1
}

const heading_words = ["FROM", "to", "Key", "CLIP", "name", "Old", "PROXY", "PHOTO", "2"]
type HeadingWord = Int where 0 <= it <= 8
type HeadingWords = List<HeadingWord> where it.size <= 2

test "four headings name a clip, and any other changes nothing" (
  before: HeadingWords,
  after: HeadingWord?,
) {
  (start, end) = (before.map(at => heading_words[at]), after.map(at => " {heading_words[at]}"))
  heading = "{start.join(" ")} Clip Name{end else ""}".trim()
  comment = "{each("* ", "*", "> **  ", ",\"* ")}{heading}: x"
  rows: List<Text> = ["1 AX V C {times}", "1 AX V D 012 {times}"]
  edl = read_lines(rows + [comment, "* FROM CLIP NAME: a", "* TO CLIP NAME: b"])
  clips: List<Text> = match heading.upper_ascii() {
    "FROM CLIP NAME" | "CLIP NAME" => ["x", "b"]
    "TO CLIP NAME" | "KEY CLIP NAME" => ["a", "x"]
    else => ["a", "b"]
  }

  expect edl.events.map(event => event.clip) == clips
  expect (meanings(edl)[2] == :comment) == not clips.has("x")
}
