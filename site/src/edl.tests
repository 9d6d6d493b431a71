import ./film_model { Few, Film }
import ./helpers { meanings, picture_of, read_lines, sheet_of, times }
import ./pull_sheet
import ./tracks { Track }

test "every line that isn't blank has a meaning" {
  edl = read_lines([
    "\u{feff}TITLE: Reel 1: v2",
    "FCM: NON-DROP FRAME",
    "",
    "001\u{a0}A001 NONE C {times}",
    "AUD 3 4",
    "M2 A001 -048.5 14:02:10:00",
    "* FROM CLIP NAME: 12A take 3",
    "* Check 01:00:00:00 01:00:01:00 01:00:02:00 01:00:03:00",
    "Reel, source in, source out",
    "002 A001 V C",
    "TITLE: Reel 2",
  ])
  expect meanings(edl) == [
    :title("Reel 1: v2"), :record_mode(:non_drop), :event(0), :more_sound(0), :speed(0),
    :clip_name(0), :comment, :unknown, :unreadable(:timecode_count(0)), :another_title,
  ]
  expect edl.lines.map(line => line.number) == [1, 2, 4, 5, 6, 7, 8, 9, 10, 11]
  expect edl.events[0].tracks == [:sound(3), :sound(4)]
  expect edl.events[0].speed?.thousandths == -48_500
  expect edl.events[0].clip == "12A take 3"
}

test "the two sides of a dissolve get their own names and speeds" {
  edl = read_lines([
    "001 A001 V C 10:00:00:00 10:00:00:00 01:00:05:00 01:00:05:00",
    "001 A001 V D 024 {times}",
    "M2 A001 012.0 10:00:00:00",
    "* FROM CLIP NAME: Out",
    "* TO CLIP NAME: In",
  ])
  expect edl.events.map(event => event.clip) == ["Out", "In"]
  expect edl.events.map(event => event.speed is not none) == [true, false]
}

test "notes below an unreadable row aren't given to the event before it" {
  edl = read_lines([
    "001 A001 V C {times}",
    "002 A001 V C",
    "* FROM CLIP NAME: Two",
    "M2 A001 048.0 14:02:10:00",
  ])
  expect meanings(edl)[2..] == [:comment, :unreadable(:speed_without_event)]
  expect edl.events[0].clip == "" and edl.events[0].speed is none
}

test "semicolons say that a list is drop-frame" {
  expect read("A001 {times.replace(":", ";")}").mode == :drop
  expect read("A001 {times}").mode is none
}

test "any text can be read" (text: Text) { expect read(text).lines.size <= text.lines().size }

test "more sound channels go to both sides of a dissolve, and to no other row" {
  (before, tracks_before): (Text, List<Track>) =
    each(("2 A NONE C", [:sound(3)]), ("1 A NONE C", []), ("2 A V C", [:picture]))
  edl = read_lines(["{before} {times}", "2 B NONE D 012 {times}", "AUD 3"])
  expect edl.events.map(event => event.tracks) == [tracks_before, [:sound(3)]]
}

test "a row can be left out on purpose, and Avid's notes are comments" {
  line =
    each("* A {times}", "*A {times}", "# A {times}", "#see 01:00:00:00", ">>> SOURCE A001 A001")
  expect meanings(read(line)) == [:comment]
}

test "a row that has run onto a REEL or EFFECTS line doesn't vanish" {
  expect read("{each("REEL AX IS CLIP", "EFFECTS NAME IS")} X 2 A V C {times}").events.size == 1
}

test "a row isn't dropped in silence because of how it begins" {
  first = "A 10:00:00:00 10:00:01:00 01:00:00:00 01:00:01:00"
  next = "10:00:00:00 10:00:01:00 01:00:01:00 01:00:02:00"
  expect sheet_of("{first}\n> B {next}", :fps25).total() == "50 frames"
  expect sheet_of("{first}\n#N/A {next}", :fps25).total() == "At least 25 frames"
}

test "a list needs the same footage when an e-mail quotes some of its lines" (
  film: Film,
  depths: List<Few>,
) {
  set_time_limit(120s)
  mark = each("> ", ">")
  var quoted = ""
  for at, line in film.written().lines() {
    quoted.add("{mark.repeat(depths.get(at) else 0)}{line}\n")
  }

  expect pull_sheet.text(film.sheet(quoted)) == pull_sheet.text(film.sheet(film.written()))
}

test "a row that's misread can be mended as the README says" {
  (shot, next) = (
    "10:00:00:00 10:00:02:00 01:00:00:00 01:00:02:00",
    "11:00:00:00 11:00:02:00 01:00:02:00 01:00:04:00",
  )
  cells = shot.replace(" ", "\t")
  empty = "2 R V C 10:00:04:00 10:00:04:00 01:00:02:00 01:00:02:00"
  fast = "1 R V C {shot}\nM2 R 048.0 10:00:00:00\n{empty}\n2 BL V D 012 {next}"
  both = "1 R A C {shot}\n1 R V C {shot}\nM2 R 048.0 10:00:00:00"
  (written, mended, before, after): (Text, Text, Int, Int) = each(
    ("Cam A C\t{cells}", "Cam A C\tV\t{cells}", 0, 48),
    ("Cam A\t{shot}", "Cam A\t{cells}", 0, 48),
    ("12A\tA1\t{cells}", "1\tA1\t{cells}", 0, 48),
    ("Title: End card\t{cells}", "1\tTitle: End card\t{cells}", 0, 48),
    ("1 R NONE C {shot}\n2 BL NONE D 012 {next}", "1 R V C {shot}\n2 BL V D 012 {next}", 48, 60),
    (fast, "{fast}\nM2 R 048.0 10:00:04:00", 108, 120),
    (both, "{both}\nM2 R 024.0 10:00:00:00", 96, 48),
  )
  expect [written, mended].map(list => picture_of(list).pulled.sum(reel => reel.frames))
    == [before, after]
}
