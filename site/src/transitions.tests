import ./film_model { Few, Offset }
import ./helpers { frames_by_reel, placed, problem_lines, report_of, says_incomplete, sheet_of }
import ./report { Shot }
import ./timecode { Rate }

test "a row is unclear if it may hide the shot that a dissolve leaves" {
  shot = "1 A V C 10:00:00:00 10:00:02:00 01:00:00:00"
  dissolve = "2 B V D 012 11:00:00:00 11:00:02:00"
  joined = "{dissolve} 01:00:02:00 01:00:04:00"
  expect unclear_lines(placed(["{shot} 01:00:02:99", joined])) == [1]
  expect unclear_lines(placed(["{shot} 01:00:02:00", "{dissolve} 01:00:02:99 01:00:04:00"])) == [2]
  expect unclear_lines(placed(["{shot} 01:00:02:{each("01", "11")}", joined])) == [2]

  // A shot that lasts the whole dissolve, is black or is on another track needs nothing more.
  expect unclear_lines(placed(["{shot} 01:00:02:{each("00", "12")}", joined])).is_empty()
  expect unclear_lines(placed(["{shot.replace(" A ", " BL ")} 01:00:02:99", joined])).is_empty()
  expect unclear_lines(placed(["{shot.replace(" V ", " A ")} 01:00:02:99", joined])).is_empty()
}

test "a dissolve isn't adrift if its own event leads into it, or names no footage" {
  dissolve = "2 B V D 012 11:00:00:00 11:00:02:00 01:00:02:00 01:00:04:00"
  early = "10:00:00:00 10:00:01:00 01:00:00:00 01:00:01:00"
  joined = "2 A V C 10:00:00:00 10:00:00:00 01:00:02:00 01:00:02:00"
  expect unclear_lines(placed(["2 A V C {early}", dissolve])) == [2]
  expect unclear_lines(placed([joined, "2 S A C {early}", dissolve])).is_empty()

  // These are unclear only because of the gap before the dissolve.
  above = each("1 A V C {early}", "2 BL V C {early}")
  cuts = placed([above, dissolve])
  expect not is_adrift(cuts[1], cuts) and unclear_lines(cuts) == [2]
  expect unclear_lines(placed([above, joined.replace("2 A", "3 A"), dissolve])).is_empty()
}

test "a dissolve that doesn't meet the other row of its event leaves the total open" {
  list = """
    1 A V C     10:00:02:00 10:00:02:00 01:00:00:01 01:00:00:01
    1 B V D 024 11:00:00:00 11:00:02:00 01:00:00:00 01:00:02:00
    """
  expect sheet_of(list, :fps25).total() == "At least 50 frames"
  expect problem_lines(list, :fps25) == [[2]]
}

test "a dissolve has to meet its own event's shot, though another ends where it starts" {
  list = """
    001 A001 V C 10:00:00:00 10:00:02:00 01:00:00:00 01:00:02:00
    002 C001 V C 12:00:00:00 12:00:00:00 01:00:02:01 01:00:02:01
    002 B001 V D 024 11:00:00:00 11:00:02:00 01:00:02:00 01:00:04:00
    """
  expect problem_lines(list, :fps24) == [[3]]
  expect sheet_of(list, :fps24).total() == "At least 120 frames"
}

test "a wipe has to meet its own event's shot too" {
  list = """
    001 A001 V C 10:00:02:00 10:00:02:00 01:00:00:01 01:00:00:01
    001 B001 V W001 024 11:00:00:00 11:00:02:00 01:00:00:00 01:00:02:00
    """
  expect problem_lines(list, :fps24) == [[2]]
  expect sheet_of(list, :fps24).total() == "At least 48 frames"
}

test "the shot that an event dissolves from runs on, or else the page objects" (
  size: Few,
  start: Offset,
  dissolve: Few,
) {
  (from, to) = (each("V", "A", "B", "NONE"), each("V", "A"))
  (first, end) = (Rate.fps25.timecode(4), Rate.fps25.timecode(4 + size))
  times = "{Rate.fps25.timecode(start)} {Rate.fps25.timecode(start + 5)}"

  // Another event's shot may end just where the dissolve or the wipe starts.
  lead = "{Rate.fps25.timecode(start)} ".repeat(4)
  list = """
    {each("", "2 C {to} C {lead}")}
    1 A {from} C {first} {end} {first} {end}
    1 B {to} {each("D", "W001")} {dissolve} {times} {times}
    """
  sheet = sheet_of(list, :fps25)
  is_kept = sheet.pulled[0].frames == size + dissolve
  expect is_kept == sheet.uncounted.is_empty()
  expect is_kept or not report_of(list, :fps25).problems.is_empty()
}

test "a dissolve after a frame of silence leaves the total open, unless it's from black" {
  shot = "001 A001 A C 10:00:00:00 10:00:02:00 01:00:00:00 01:00:02:00"
  black = "002 BL A C 00:00:00:00 00:00:00:00 01:00:02:01 01:00:02:01"
  dissolve = "002 B001 A D 024 11:00:00:00 11:00:02:00 01:00:02:01 01:00:04:01"
  list = "{shot}\n{dissolve}"
  sheet = sheet_of(list, :fps24)
  expect problem_lines(list, :fps24) == [[2]]
  expect report_of(list, :fps24).found[1].title == "Silence of 1 frame"
  expect sheet.total() == "At least 96 frames" and says_incomplete(sheet)

  from_black = "{shot}\n{black}\n{dissolve}"
  expect problem_lines(from_black, :fps24).is_empty()
  expect sheet_of(from_black, :fps24).total() == "96 frames"
}

test "a dissolve that's longer than its row is a problem, and its footage stays" {
  list = """
    001 A001 V C     10:00:00:00 10:00:02:00 01:00:00:00 01:00:02:00
    002 B001 V D 240 11:00:00:00 11:00:02:00 01:00:02:00 01:00:04:00
    """
  long = list.replace(" D ", each(" D ", " W001 "))
  expect problem_lines(long, :fps24) == [[2]] and not says_incomplete(sheet_of(long, :fps24))
  expect frames_by_reel(sheet_of(long, :fps24)) == [("A001", 288), ("B001", 48)]
  expect problem_lines(long.replace("240", "049"), :fps24) == [[2]]

  fitting = long.replace("240", "048")
  expect problem_lines(fitting, :fps24).is_empty()
  expect frames_by_reel(sheet_of(fitting, :fps24)) == [("A001", 96), ("B001", 48)]
}

test "a dissolve that follows a gap isn't also called too long" {
  list = """
    001 A001 V C     10:00:00:00 10:00:02:00 01:00:00:00 01:00:02:00
    002 B001 V D 240 11:00:00:00 11:00:02:00 01:00:03:00 01:00:05:00
    """
  expect report_of(list, :fps24).problems.map(problem => (problem.title, problem.lines))
    == [("Gap of 24 frames", [1, 2]), ("This transition follows an empty stretch", [2])]
  expect sheet_of(list, :fps24).total() == "At least 96 frames"
}

table Arrival | code: Str {
  cut         | "C"
  instant     | "D 000"
  dissolve    | "D 001"
  wipe        | "W001 001"
}

data Row { shot: Shot, arrival: Arrival, is_black: Bool }

// Whether a track that has had a row is empty just before this frame, with no row ending there.
fn has_lapsed(track: [Shot], frame: Int) -> Bool {
  var has_begun = false, is_filled = false
  for earlier in 0..frame {
    has_begun = has_begun or track.any(shot => shot.start == earlier)
    is_filled = track.any(shot => shot.start <= earlier < shot.start + shot.size)
  }

  has_begun and not is_filled and not track.any(shot => shot.start + shot.size == frame)
}

test "a transition is objected to, once, just when a track has lapsed or its row is too short" (
  rows: List<Row>,
  rate: Rate,
  is_at_midnight: Bool,
) {
  origin = if is_at_midnight { -3 } else { 60 * rate.per_second - 3 }
  var text = "", expected = List<List<Size>>()
  for at, row in rows {
    shot = row.shot
    columns = "{if row.is_black { "BL" } else { "R" }} {shot.tracks.code} {row.arrival.code}"
    record = "{rate.timecode(origin + shot.start)} {rate.timecode(origin + shot.start + shot.size)}"
    text.add("{at} {columns} {rate.timecode(0)} {rate.timecode(shot.size)} {record}\n")

    others = (rows[..at] + rows[at + 1..]).map(other => other.shot)
    on_picture = shot.tracks.has_picture
      and has_lapsed(others.filter(other => other.tracks.has_picture), shot.start)
    on_sound = shot.tracks.has_sound
      and has_lapsed(others.filter(other => other.tracks.has_sound), shot.start)
    is_wrong = on_picture or on_sound or shot.size == 0
    if row.arrival is :dissolve | :wipe and is_wrong { expected.push([at + 1]) }
  }

  conflicts = report_of(text, rate).problems.filter(problem => problem.kind == :conflict)
  expect conflicts.map(problem => problem.lines) == expected
}
