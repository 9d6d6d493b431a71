import ./edl
import ./film_model { Few, frames_downloaded }
import ./helpers {
  first_file, frames_by_reel, meanings, problem_lines, pulled, read_lines, report_of,
  says_incomplete, second_file, sheet_of, times,
}
import ./pull_sheet
import ./timecode { Rate }

// The transitions of an edit's rows, and the heading that names the second, if there is one.
table Effect | first: Str | second: Str | heading: Str {
  cut        | "C"        | ""          | ""
  dissolve   | "C"        | "D 012"     | "TO"
  wipe       | "C"        | "W001 012"  | "TO"
  keyed      | "K B"      | "K 000"     | "KEY"
}

// A list that's edited by hand may repeat a number, or keep the names of rows that are struck out.
data Edit { is_renumbered: Bool, effect: Effect, is_struck_out: Bool }

test "each row keeps the clip name that was written for it" (edits: List<Edit>) {
  var lines = List<Text>(), names = List<Text>(), number = 1
  for at, one in edits {
    number += Int(one.is_renumbered)
    mark = if one.is_struck_out { "* " } else { "" }
    has_two_rows = one.effect != :cut
    lines.push("{mark}{number} AX V {one.effect.first} {times}")
    if has_two_rows {
      lines.push("{mark}{number} AX V {one.effect.second} {times}")
    }

    lines.push("* FROM CLIP NAME: from {at}")
    if has_two_rows { lines.push("* {one.effect.heading} CLIP NAME: to {at}") }

    if one.is_struck_out { continue }
    names.push("from {at}")
    if has_two_rows { names.push("to {at}") }
  }

  expect read_lines(lines).events.map(event => event.clip) == names
}

test "a dissolve that's on a row by itself takes the name of the clip that it goes to" {
  names = each("* FROM CLIP NAME: In", "* FROM CLIP NAME: Out\n* TO CLIP NAME: In")
  expect edl.read("1 AX V D 012 {times}\n{names}").events[0].clip == "In"
}

test "a REEL line names the AX row just above it, and no other" {
  (row, name) = ("1 AX V C {times}", "REEL AX IS CLIP a.mov")
  (lines, clips): (List<Text>, List<Text>) = each(
    ([row, "M2 AX 048.0 14:02:10:00", "* A comment", name], ["a.mov"]),
    ([row, "1 AX V D 012 {times}", "EFFECTS NAME IS CROSS DISSOLVE", name], ["", "a.mov"]),
    ([row, name, "REEL AX IS CLIP b.mov"], ["a.mov"]),
    ([row, "> reel ax is clip Clip 1, at 10.22.33.mov"], ["Clip 1, at 10.22.33.mov"]),
    ([name, row], [""]),
    ([row, "1 A001 V C {times}", name], ["", ""]),
    ([row, "2 AX V C", name], [""]),
    ([row, "* {row}", name], [""]),
  )
  list = read_lines(lines)
  expect list.events.map(event => event.clip) == clips and not meanings(list).has(:unknown)
}

test "a REEL line gives way to any other clip name" {
  (row, name, other) = ("1 AX V C {times}", "REEL AX IS CLIP a.mov", "* FROM CLIP NAME: b.mov")
  lines: List<Text> = each([row, name, other], [row, other, name], ["{row} b.mov", name])
  expect read_lines(lines).events[0].reel == "AX b.mov"
}

test "a clip name below a later cut leaves a REEL line's name alone" {
  (cut, dissolve) = ("1 AX V C {times}", "1 AX V D 012 {times}")
  (name, from, to) = ("REEL AX IS CLIP a", "* FROM CLIP NAME: b", "* TO CLIP NAME: c")
  (lines, clips): (List<Text>, List<Text>) = each(
    ([cut, name, cut, from], ["a", "b"]),
    ([cut, cut, name, cut, name, from], ["b", "a", "b"]),
    ([cut, name, "1 A001 A C {times}", from], ["a", "b"]),
    ([cut, name, "1 AX V K B {times}", "1 AX V K 000 {times}", from], ["a", "b", ""]),
    ([cut, name, dissolve, name, cut, dissolve, from, to], ["a", "a", "b", "c"]),
    ([cut, dissolve, name, cut, to, cut, from], ["", "a", "", "b"]),
  )
  expect read_lines(lines).events.map(event => event.clip) == clips
}

test "the names below a dissolve still replace those of its REEL lines" {
  list = read_lines([
    "1 AX V C {times}",
    "REEL AX IS CLIP a",
    "1 AX V D 012 {times}",
    "REEL AX IS CLIP b",
    "* FROM CLIP NAME: c",
    "* TO CLIP NAME: d",
  ])
  expect list.events.map(event => event.clip) == ["c", "d"]
}

test "a name that a later row's clip name replaces can be mended as the README says" {
  (cut, dissolve) = ("AX V C {times}", "AX V D 012 {times}")
  (name, from, to) = ("REEL AX IS CLIP a", "* FROM CLIP NAME: b", "* TO CLIP NAME: b")
  (written, mended) = each(
    ("1 {cut}\n{name}\n* 2 {cut}\n{from}", "1 {cut}\n{name}\n* 2 {cut}"),
    ("1 {dissolve}\n{name}\n1 {dissolve}\n{to}", "1 {dissolve}\n{name}\n2 {dissolve}\n{to}"),
    ("1 {cut} a\n1 {cut}\n{from}", "1 {cut} a\n2 {cut}\n{from}"),
  )
  expect edl.read(written).events[0].reel == "AX b" and edl.read(mended).events[0].reel == "AX a"
}

test "a clip name is explained by the row that took it" {
  row = "1 AX V C {times}"
  list = read_lines([row, "REEL AX IS CLIP a", row, "* FROM CLIP NAME: b"])
  expect meanings(list) == [:event(0), :file_name(0), :event(1), :clip_name(1)]
}

const heading_words = ["FROM", "to", "Key", "CLIP", "name", "Old", "PROXY", "PHOTO", "2"]
type HeadingWord = Int where 0 <= it <= 8
type HeadingWords = List<HeadingWord> where it.size <= 2

test "four headings name a clip, and any other changes nothing" (
  before: HeadingWords,
  after: HeadingWord?,
) {
  (start, end) = (before.map(at => heading_words[at]), after.map(at => " {heading_words[at]}"))
  heading = "{start.join(" ")} Clip Name{end else ""}".trim()
  comment = "{each("* ", "*", "> **  ", ",\"* ")}{heading}: x"
  rows: List<Text> = ["1 AX V C {times}", "1 AX V D 012 {times}"]
  list = read_lines(rows + [comment, "* FROM CLIP NAME: a", "* TO CLIP NAME: b"])
  clips: List<Text> = match heading.upper_ascii() {
    "FROM CLIP NAME" | "CLIP NAME" => ["x", "b"]
    "TO CLIP NAME" | "KEY CLIP NAME" => ["a", "x"]
    else => ["a", "b"]
  }

  expect list.events.map(event => event.clip) == clips
  expect (meanings(list)[2] == :comment) == not clips.has("x")
}

test "files with no name are one problem, and leave the total open" {
  list = "{first_file}\n{second_file}"
  sheet = sheet_of(list, :fps24)
  expect problem_lines(list, :fps24) == [[1, 2]]
  expect sheet.total() == "At least 120 frames" and says_incomplete(sheet)
  expect pull_sheet.text(sheet).contains("AX: 120 frames\n  00:00:00:00 to 00:00:05:00")
}

test "files that REEL lines name are counted apart" {
  list = "{first_file}\nREEL AX IS CLIP C0001.MP4\n{second_file}\nREEL AX IS CLIP C0002.MP4"
  sheet = sheet_of(list, :fps24)
  expect frames_by_reel(sheet) == [("AX C0001.MP4", 96), ("AX C0002.MP4", 96)]
  expect sheet.total() == "192 frames" and not says_incomplete(sheet)
  expect report_of(list, :fps24).found.is_empty()
}

test "a key and its background are two files" {
  list = """
    001 AX V K B 00:00:00:00 00:00:04:00 01:00:00:00 01:00:04:00
    001 AX V K 000 00:00:00:00 00:00:04:00 01:00:00:00 01:00:04:00
    * FROM CLIP NAME: bg.mov
    * KEY CLIP NAME: title.mov
    """
  sheet = sheet_of(list, :fps24)
  expect frames_by_reel(sheet) == [("AX bg.mov", 96), ("AX title.mov", 96)]
  expect sheet.total() == "192 frames" and problem_lines(list, :fps24).is_empty()
}

type NamedBy = unnamed | by_comment | by_reel_line | on_the_row
data FileShot { file: Few, naming: NamedBy, start: Few, size: Few, dissolve: Few }

test "each file's frames are kept under its own name, or its rows are objected to" (
  shots: List<FileShot>,
) {
  rate = Rate.fps24
  var lines = List<Text>(), at = 0, needed = Set<(Text, Int)>(), unnamed = List<Size>()
  var problems = List<List<Size>>()
  for position, shot in shots {
    if 0 < shot.size < shot.dissolve { problems.push([lines.size + 1]) }

    // A row with no frames is only there to be dissolved from.
    columns = if shot.size > 0 { "V D {shot.dissolve}" } else { "V C" }
    tail = if shots.get(position + 1) is some(next) and next.size > 0 { next.dissolve } else { 0 }
    source = "{rate.timecode(shot.start)} {rate.timecode(shot.start + shot.size)}"
    row = "{position} AX {columns} {source} {rate.timecode(at)} {rate.timecode(at + shot.size)}"
    name = "C{shot.file}.MP4"
    match shot.naming {
      :unnamed => lines.push(row)
      :by_comment => lines.extend([row, "* FROM CLIP NAME: {name}"])
      :by_reel_line => lines.extend([row, "REEL AX IS CLIP {name}"])
      :on_the_row => lines.push("{row} {name}")
    }

    reel = if shot.naming == :unnamed { "AX" } else { "AX {name}" }
    for frame in shot.start..shot.start + shot.size + tail { needed.add((reel, frame)) }
    if shot.naming == :unnamed and shot.size + tail > 0 { unnamed.push(lines.size) }
    at += shot.size
  }

  list = lines.join("\n")
  sheet = sheet_of(list, rate)
  expect says_incomplete(sheet) == not unnamed.is_empty()
  expect frames_downloaded(sheet) == needed.keys().sorted()
  if not unnamed.is_empty() { problems.push(unnamed) }
  expect problem_lines(list, rate) == problems.sorted()
}

test "a file isn't renamed by a clip name that belongs to another row" {
  stamps = "00:00:00:00 00:00:02:00 01:00:00:00 01:00:02:00"
  first = "1 AX V C {stamps}\n* FROM CLIP NAME: a.mov"
  second = "1 AX A C {stamps}\n* FROM CLIP NAME: b.wav"
  expect pulled("{first}\n{second}").map(reel => reel.name) == ["AX a.mov", "AX b.wav"]
  expect pulled("{first}\n* {second}").map(reel => reel.name) == ["AX a.mov"]
}
