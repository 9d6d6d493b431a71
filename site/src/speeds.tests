import ./edl
import ./film_model { Few, Film, Offset, Pace, frames_downloaded }
import ./helpers {
  frames_by_reel, meanings, picture_of, problem_lines, read_lines, report_of, says_incomplete,
  sheet_of, times,
}
import ./pull_sheet

test "a speed change goes to the side of a dissolve that it starts from" (rate: Rate, size: u8) {
  // The shots are an hour apart, and one starts at midnight.
  hour = 3600 * rate.per_second
  starts: List<Int> = each([0, hour], [hour, 0])
  (side, offset) = (each(0, 1), each(0, Int(size) - 1, Int(size)))
  sources = starts.map(start => "{rate.timecode(start)} {rate.timecode(start + size)}")
  list = read_lines([
    "1 AX V C {sources[0]} 01:00:00:00 01:00:01:00",
    "1 AX V D 012 {sources[1]} 01:00:01:00 01:00:02:00",
    "M2 AX -024.0 {rate.timecode(starts[side] + offset)}",
  ])
  expect list.events.map(event => event.speed is not none) == [side == 0, side == 1]
}

test "a speed change goes to the row that it's inside, though another's end is as near" {
  list = read_lines([
    "1 A V C 10:00:02:00 10:00:02:00 01:00:00:00 01:00:00:00",
    "1 A V D 012 10:00:00:00 10:00:02:00 01:00:00:00 01:00:02:00",
    "M2 A -024.0 10:00:01:23",
  ])
  expect list.events.map(event => event.speed is not none) == [false, true]
}

type Place = Int where 0 <= it <= 1
data Part { reel: Place, start: Place, has_length: Bool, has_picture: Bool }
type Parts = List<Part> where it.size <= 6

test "M2 lines go in order, or if there are too few, to rows with a length and then to picture" (
  parts: Parts,
  is_slowed: List<Bool>,
) {
  // A shot in reverse starts from near its end, which an empty row doesn't have.
  is_reversed = each(false, true)
  var rows = List<Text>(), speeds = List<Text>(), slowed = List<Part>()
  for at, part in parts {
    (reel, hour, end) = ("R{part.reel}", "1{part.start}:00:0", Int(part.has_length))
    columns = "1 {reel} {if part.has_picture { "V" } else { "A" }} C"
    rows.push("{columns} {hour}0:00 {hour}{end}:00 01:00:00:00 01:00:0{end}:00")
    if is_slowed.get(at) == true and (part.has_length or not is_reversed) {
      speeds.push("M2 {reel} {if is_reversed { "-12 {hour}0:20" } else { "12 {hour}0:00" }}")
      slowed.push(part)
    }
  }

  list = read_lines(rows + speeds)
  for turn, part in slowed {
    place = (part.reel, part.start)
    var rivals = List<Size>()
    for at, other in parts {
      if (other.reel, other.start) == place { rivals.push(at) }
    }

    if rivals.size > slowed.count(other => (other.reel, other.start) == place) {
      rivals.sort_by(at => (not parts[at].has_length, not parts[at].has_picture))
    }

    row = rivals[slowed[..turn].count(other => (other.reel, other.start) == place)]
    expect list.events[row].speed?.line == rows.size + turn + 1
    expect list.lines[rows.size + turn].meaning == :speed(row)
  }

  expect list.events.count(event => event.speed is not none) == speeds.size
}

test "a speed change doesn't go to a row below it, or to one that it starts outside" {
  sound = "1 A A C 10:00:00:00 10:00:02:00 01:00:00:00 01:00:02:00"
  picture = "1 A V C 10:00:00:00 10:00:01:00 01:00:00:00 01:00:01:00"
  lines: List<Text> =
    each([sound, "M2 A 048.0 10:00:00:00", picture], [sound, picture, "M2 A -024.0 10:00:01:23"])
  expect read_lines(lines).events.map(event => event.speed is not none) == [true, false]
}

test "a speed change goes to the picture, whatever ends its event or gives the other row sound" {
  rows = "1 A NONE C {times}\nAUD 3\n1 a V C {times}\nM2 A 048.0 14:02:10:00"
  list = edl.read("{rows}\n{each("", "2 A V C {times}", "1 A V C")}")
  expect list.events[0].speed is none and list.events[1].speed is not none
}

test "a speed change finds a reel whose name has a comma, with tabs or without" {
  speed = ["M2", "Interview, A", "048.0", "14:02:10:00"].join(each(" ", "\t"))
  list = edl.read("1\tInterview, A\t{times.replace(" ", "\t")}\n{speed}")
  expect list.events[0].reel == "Interview, A" and meanings(list)[1] == :speed(0)
}

test "a speed change goes to the picture, whichever of its event's rows comes first" {
  row = "001 A001 V C 10:00:00:00 10:00:02:00 01:00:00:00 01:00:02:00"
  sound = row.replace(" V ", " A ")
  sheet = picture_of("{each("{sound}\n{row}", "{row}\n{sound}")}\nM2 A001 048.0 10:00:00:00")
  expect pull_sheet.text(sheet)
    .ends_with("A001: 96 frames\n  10:00:00:00 to 10:00:04:00  96 frames\n")
}

test "a dissolve into a speed change keeps the frames that it plays" {
  rows = """
    001 A001 V C     10:00:00:00 10:00:02:00 01:00:00:00 01:00:02:00
    002 A001 V C     10:00:02:00 10:00:02:00 01:00:02:00 01:00:02:00
    002 A001 V D 012 10:00:02:00 10:00:04:00 01:00:02:00 01:00:04:00
    """
  fast = "{rows}\n{each("", "M2 A001 024.0 10:00:02:00\n")}M2 A001 048.0 10:00:02:00"
  expect pull_sheet.text(sheet_of(fast, :fps24)).lines().last()
    == "  10:00:00:00 to 10:00:06:00  144 frames"

  slow = "{rows.replace("10:00:04:00", "10:00:03:00")}\nM2 A001 012.0 10:00:02:00"
  expect problem_lines(slow, :fps24).is_empty() and sheet_of(slow, :fps24).total() == "72 frames"
}

test "a speed change that can't be read leaves the total open" {
  speed = each("A 050.0", "A fast 10:00:00:00", "A 9999999.0 10:00:00:00", "B 050.0 10:00:00:00")
  sheet = sheet_of("A 10:00:00:00 10:00:01:00 01:00:00:00 01:00:01:00\nM2 {speed}", :fps25)
  expect sheet.total() == "At least 25 frames" and sheet.uncounted == [2]
}

test "a speed change that a deleted row left behind doesn't move a dissolve's footage" {
  row = "001 A001 V C 10:00:00:00 10:00:04:00 01:00:00:00 01:00:04:00"
  list = """
    {row}
    M2 A001 048.0 10:30:00:00
    003 B001 V D 024 11:00:00:00 11:00:02:00 01:00:04:00 01:00:06:00
    """
  sheet = sheet_of(list, :fps24)
  expect frames_by_reel(sheet) == [("A001", 120), ("B001", 48)]
  expect pull_sheet.text(sheet).contains("10:00:00:00 to 10:00:05:00")
  expect sheet.total() == "At least 168 frames" and says_incomplete(sheet)
  expect problem_lines(list, :fps24) == [[2]]

  reversed = "{row}\nM2 A001 -024.0 10:00:04:00"
  expect problem_lines(reversed, :fps24).is_empty()
  expect sheet_of(reversed, :fps24).total() == "97 frames"
}

test "a speed change from outside its row is objected to, and moves no footage" (
  film: Film,
  position: Few,
  pace: Pace,
  distance: u16,
  is_early: Bool,
  is_last: Bool,
) {
  shot = film.shots.get(position) else return
  first = film.first_frame(shot)
  entry = if is_early { first - 1 - distance } else { first + shot.size + 1 + distance }

  // It goes above or below the row's own speed change.
  var lines: List<Text> = film.written().lines().map(line => "{line}")
  row = try lines.find_where(line => line.starts_with("{position} "))
  at = row + 1 + Int(is_last and shot.pace != :normal)
  speed = pace.step * film.rate.per_second
  lines.insert(at, "M2 {shot.card.written} {speed}.0 {film.rate.timecode(entry)}")

  list = lines.join("\n")
  sheet = film.sheet(list)
  expect frames_downloaded(sheet) == film.frames_needed().keys().sorted()
  var problems: List<List<Size>> = [[at + 1]]
  for number, other in film.shots {
    if other.dissolve <= other.size { continue }
    problems.push([(try lines.find_where(line => line.starts_with("{number} "))) + 1])
  }

  expect problem_lines(list, film.rate) == problems.sorted() and says_incomplete(sheet)
}

test "a speed change from anywhere inside its row is applied, even from either end" (
  rate: Rate,
  start: Offset,
  before: Few,
  after: Few,
  pace: Pace,
) {
  // The source is near midnight, and may cross it.
  (first, size) = (start - 6, before + after)
  source = "{rate.timecode(first)} {rate.timecode(first + size)}"
  speed = "M2 A {pace.step * rate.per_second}.0 {rate.timecode(first + before)}"
  list = "A {source} {rate.timecode(0)} {rate.timecode(size)}\n{speed}"
  report = report_of(list, rate)
  expect report.placed[0].event.speed is not none and report.problems.is_empty()
  expect not says_incomplete(sheet_of(list, rate))
}
