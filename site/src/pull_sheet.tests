import csv
import ./film_model { Card, Few, Film, Offset, Shot, Typo, frames_copied, frames_downloaded }
import ./helpers {
  frames_by_reel, picture_of, problem_lines, report_of, says_incomplete, scene, sheet_of,
}
import ./timecode { Rate }

test "the total, the copy and the download have each frame that a film needs, once" (film: Film) {
  (sheet, needed) = (film.sheet(film.written()), film.frames_needed().keys().sorted())
  expect sheet.total() == needed.size.with_noun("frame")
  expect frames_copied(sheet) == needed and frames_downloaded(sheet) == needed
  expect not text(sheet).contains("WARNING") and not spreadsheet(sheet).contains("incomplete")
}

test "a typo never loses a frame without a warning" (film: Film, position: Few, typo: Typo) {
  sheet = film.sheet(film.written(typo: (position, typo)))
  if frames_downloaded(sheet) != film.frames_needed().keys().sorted() {
    expect sheet.total().starts_with("At least ")
    expect text(sheet).lines()[2].starts_with("WARNING: This is incomplete.")
    expect csv.rows(spreadsheet(sheet), ',')[1][6].starts_with("This is incomplete.")
  }
}

test "a reel's name can't run as a formula, and a line is only named once" {
  list = """
    1 =SUM(1) V C 10:00:00:00 10:00:01:00 01:00:00:00 01:00:01:00
    2 B V D 010 10:00:00:99 10:00:01:00 01:00:01:99 01:00:02:00
    """
  sheet = sheet_of(list, :fps25)
  expect csv.rows(spreadsheet(sheet), ',')[2][0] == "'=SUM(1)"
  expect sheet.uncounted == [2]
}

test "a drop-frame reel in a non-drop list is counted and written its own way" {
  sheet = sheet_of("A 10:00:59;00 10:01:01;00 01:00:00:00 01:00:01:28", :fps30)
  expect text(sheet).lines().last() == "  10:00:59;00 to 10:01:01;00  58 frames"
  expect csv.rows(spreadsheet(sheet), ',')[1]
    == ["A", "10:00:59;00", "10:01:01;00", "58", "29.97 drop-frame", "0", ""]
}

test "a source that's too short for its place in the film leaves the total open" {
  short = sheet_of("A 10:00:00:00 10:00:01:00 01:00:00:00 01:00:10:00", :fps25)
  expect short.total() == "At least 25 frames"
  expect text(short).contains("WARNING: This is incomplete. The footage for line 1")
  long = sheet_of("A 10:00:00:00 10:00:10:00 01:00:00:00 01:00:01:00", :fps25)
  expect long.total() == "250 frames"
}

test "a dissolve that doesn't meet the other row of its event leaves the total open" {
  list = """
    1 A V C     10:00:02:00 10:00:02:00 01:00:00:01 01:00:00:01
    1 B V D 024 11:00:00:00 11:00:02:00 01:00:00:00 01:00:02:00
    """
  expect sheet_of(list, :fps25).total() == "At least 50 frames"
  expect problem_lines(list, :fps25) == [[2]]
}

test "a dissolve has to meet its own event's shot, though another ends where it starts" {
  list = """
    001 A001 V C 10:00:00:00 10:00:02:00 01:00:00:00 01:00:02:00
    002 C001 V C 12:00:00:00 12:00:00:00 01:00:02:01 01:00:02:01
    002 B001 V D 024 11:00:00:00 11:00:02:00 01:00:02:00 01:00:04:00
    """
  expect problem_lines(list, :fps24) == [[3]]
  expect sheet_of(list, :fps24).total() == "At least 120 frames"
}

test "a wipe has to meet its own event's shot too" {
  list = """
    001 A001 V C 10:00:02:00 10:00:02:00 01:00:00:01 01:00:00:01
    001 B001 V W001 024 11:00:00:00 11:00:02:00 01:00:00:00 01:00:02:00
    """
  expect problem_lines(list, :fps24) == [[2]]
  expect sheet_of(list, :fps24).total() == "At least 48 frames"
}

test "the shot that an event dissolves from runs on, or else the page objects" (
  size: Few,
  start: Offset,
  dissolve: Few,
) {
  (from, to) = (each("V", "A", "B", "NONE"), each("V", "A"))
  (first, end) = (Rate.fps25.timecode(4), Rate.fps25.timecode(4 + size))
  times = "{Rate.fps25.timecode(start)} {Rate.fps25.timecode(start + 5)}"

  // Another event's shot may end just where the dissolve or the wipe starts.
  lead = "{Rate.fps25.timecode(start)} ".repeat(4)
  list = """
    {each("", "2 C {to} C {lead}")}
    1 A {from} C {first} {end} {first} {end}
    1 B {to} {each("D", "W001")} {dissolve} {times} {times}
    """
  sheet = sheet_of(list, :fps25)
  is_kept = sheet.pulled[0].frames == size + dissolve
  expect is_kept == sheet.uncounted.is_empty()
  expect is_kept or not report_of(list, :fps25).problems.is_empty()
}

test "FCM lines that disagree about a reel don't hide its skipped label" {
  list = """
    FCM: DROP FRAME
    001 A001 V C 10:01:00:00 10:01:01:00 01:00:00:00 01:00:01:00
    FCM: NON-DROP FRAME
    002 A001 V C 11:00:00:00 11:00:01:00 01:00:01:00 01:00:02:00
    """
  expect problem_lines(list, :fps30_drop) == [[2, 4]]
  expect says_incomplete(sheet_of(list, :fps30_drop))

  two_reels = list.replace("002 A001", "002 B001")
  expect report_of(two_reels, :fps30_drop).problems.map(problem => problem.title)
    == ["10:01:00:00 is a skipped label"]
  expect sheet_of(two_reels, :fps30_drop).total() == "At least 30 frames"
}

test "a card is objected to, once, just when FCM lines count its rows both ways" (
  rows: List<(timecode.Mode?, Card)>,
) {
  rate = each(Rate.fps24, :fps30_drop)
  var lines = List<Text>(), mode: timecode.Mode? = none, under = Map<Size, (Text, timecode.Mode)>()
  for at, (heading, card) in rows {
    if heading is some(given) {
      lines.push(if given == :drop { "FCM: DROP FRAME" } else { "FCM: NON-DROP FRAME" })
      mode = given
    }

    times = "{rate.label(at).write(:fps30)} {rate.label(at + 1).write(:fps30)}"
    lines.push("{at} {card.written} V C {times} {times}")
    if mode is some(given) { under[lines.size] = (card.name, given) }
  }

  cards: List<Text> = ["A", "B"]
  disputed = cards.filter(
    name => under.values().has((name, :drop)) and under.values().has((name, :non_drop))
  )
  list = lines.join("\n")
  expect says_incomplete(sheet_of(list, rate)) == not disputed.is_empty()

  // A first FCM line that contradicts the rate is a problem of its own.
  var problems = problem_lines(list, rate), named = List<Text>()
  if rows.first() is some((some(first), _)) and (first == :drop) != rate.is_drop() {
    expect problems.remove(0) == [1]
  }

  // So is a later one that says drop-frame, at a rate that has none.
  for at, line in lines {
    if at > 0 and line == "FCM: DROP FRAME" and rate == :fps24 {
      problems.remove(try problems.find([at + 1]))
    }
  }

  for problem in problems {
    expect problem.size == 2 and problem[0] < problem[1]
    (one, other) = (try under.get(problem[0]), try under.get(problem[1]))
    expect one.0 == other.0 and one.1 != other.1
    named.push(one.0)
  }

  expect named.sorted() == disputed
}

test "a dissolve after a frame of silence leaves the total open, unless it's from black" {
  shot = "001 A001 A C 10:00:00:00 10:00:02:00 01:00:00:00 01:00:02:00"
  black = "002 BL A C 00:00:00:00 00:00:00:00 01:00:02:01 01:00:02:01"
  dissolve = "002 B001 A D 024 11:00:00:00 11:00:02:00 01:00:02:01 01:00:04:01"
  list = "{shot}\n{dissolve}"
  sheet = sheet_of(list, :fps24)
  expect problem_lines(list, :fps24) == [[2]]
  expect report_of(list, :fps24).found[1].title == "Silence of 1 frame"
  expect sheet.total() == "At least 96 frames" and says_incomplete(sheet)

  from_black = "{shot}\n{black}\n{dissolve}"
  expect problem_lines(from_black, :fps24).is_empty()
  expect sheet_of(from_black, :fps24).total() == "96 frames"
}

test "a picture's sheet has just its own frames, whatever the sound takes from the same cards" (
  film: Film,
  sounds: List<Shot>,
  has_own_sound: Bool,
  is_sound_first: Bool,
) {
  set_time_limit(120s)
  picture = film.written(tracks: if has_own_sound { "B" } else { "V" })
  sound = Film { ..film, shots: sounds }.written(tracks: "A2", first_number: film.shots.size)
  list = if is_sound_first { sound + picture } else { picture + sound }
  sheet = film.sheet(list).picture_only(report_of(list, film.rate))

  needed = film.frames_needed().keys().sorted()
  expect sheet.total() == needed.size.with_noun("frame")
  expect frames_copied(sheet) == needed and frames_downloaded(sheet) == needed
  cards = film.shots.filter(shot => shot.card != :black).map(shot => "{shot.card.name}")
  expect sheet.pulled.map(reel => reel.name.upper_ascii()).sorted() == Set.of(cards).keys().sorted()
}

test "both exports say when the sound is left out, and only then" {
  (whole, picture) = (sheet_of(scene, :fps24), picture_of(scene))
  expect each(text(picture), spreadsheet(picture)).contains("Picture only. Sound is left out.")
  expect not each(text(whole), spreadsheet(whole)).contains("Picture only")
}

test "the picture keeps its keys, and its run-on under a dissolve" {
  list = """
    001 A001 V C 10:00:00:00 10:00:02:00 01:00:00:00 01:00:02:00
    002 A001 V C 10:00:02:00 10:00:02:00 01:00:02:00 01:00:02:00
    002 B001 V D 012 11:00:00:00 11:00:02:00 01:00:02:00 01:00:04:00
    003 B001 V K B 11:00:02:00 11:00:04:00 01:00:04:00 01:00:06:00
    003 GFX V K 000 00:00:00:00 00:00:02:00 01:00:04:00 01:00:06:00
    """
  sheet = each(sheet_of(list, :fps24), picture_of(list))
  expect frames_by_reel(sheet) == [("A001", 60), ("B001", 96), ("GFX", 48)]
  expect sheet.total() == "204 frames"
}

test "a row is left out of the picture just when it has sound and nothing else" {
  times = "10:00:00:00 10:00:01:00 01:00:00:00 01:00:01:00"
  kept = ["", "V", "V C", "B C", "AA/V C", "B K 000", "NONE C"]
  for columns in kept {
    expect picture_of("1 R1 {columns} {times}").total() == "24 frames"
  }

  for columns in ["A", "A C", "A2 C", "AA D 012", "A K 000"] {
    expect sheet_of("1 R1 {columns} {times}", :fps24).total() == "24 frames"
    expect picture_of("1 R1 {columns} {times}").pulled.is_empty()
  }

  expect picture_of("1 R1 V C {times}\nAUD 3").total() == "24 frames"
  expect picture_of("1 R1 NONE C {times}\nAUD 3").pulled.is_empty()
}

test "a run-on goes with the row that runs on, whatever tracks the transition has" {
  (shot, next) = (
    "10:00:00:00 10:00:02:00 01:00:00:00 01:00:02:00",
    "11:00:00:00 11:00:02:00 01:00:02:00 01:00:04:00",
  )
  expect frames_by_reel(picture_of("1 R1 B C {shot}\n2 R2 A D 012 {next}")) == [("R1", 60)]
  expect frames_by_reel(picture_of("1 R1 A C {shot}\n2 R2 B D 012 {next}")) == [("R2", 48)]
}

test "the picture's sheet has the warnings and the note that come from the sound" {
  list = "{scene.replace("10:00:06:00", "10:00:05:00").replace("MUSIC", "AX")} theme.wav"
  report = report_of(list, :fps24)
  whole = sheets.prepare(report, "Test", 0, :fps25)
  sheet = whole.picture_only(report)
  expect sheet.total() == "At least 168 frames" and says_incomplete(sheet)
  warnings =
    [sheet, whole].map(one => notices.for_pull_list(one).filter(notice => notice.kind.is_warning))
  expect warnings[0].size == 2 and warnings[0] == warnings[1]
  expect text(sheet).contains(files_note) and spreadsheet(sheet).contains(files_note)

  // The row that's in doubt can't add to A001's picture.
  expect whole.pulled[0].unsure_lines == [3] and sheet.pulled[0].unsure_lines.is_empty()
}

// Each place where a row can be marked as drop-frame, or as non-drop.
type Mark = drop_fcm | non_drop_fcm | source_in | source_out | record_in | record_out | speed

test "a rate without drop-frame objects and warns just when something is marked as drop-frame" (
  rows: List<(Card, Mark?)>,
) {
  var list = ""
  for at, (card, mark) in rows {
    (start, end) = (Rate.fps24.timecode(24 * at), Rate.fps24.timecode(24 * at + 24))
    stamps = [Mark.source_in, :source_out, :record_in, :record_out].map(place => {
      written = if place is :source_in | :record_in { start } else { end }
      if mark == place { "{written[..8]};00" } else { written }
    })

    if mark == :drop_fcm { list.add("FCM: DROP FRAME\n") }
    if mark == :non_drop_fcm { list.add("FCM: NON-DROP FRAME\n") }
    list.add("{at} {card.written} V C {stamps.join(" ")}\n")
    if mark == :speed { list.add("M2 {card.written} 012.0 {start[..8]};00\n") }
  }

  rate = each(Rate.fps24, :fps25, :fps48, :fps50, :fps30, :fps60_drop)
  is_marked = list.has(';') or list.contains("FCM: DROP")
  lacks_drop = rate.per_second is 24 | 25 | 48 | 50
  report = report_of(list, rate)
  whole = sheets.prepare(report, "Test", 0, none)
  for sheet in [whole, whole.picture_only(report)] {
    for export in [text(sheet), spreadsheet(sheet)] {
      expect export.contains("counts may be wrong") == (is_marked and lacks_drop)
    }
  }

  if lacks_drop { expect report.problems.is_empty() == not is_marked }
}

test "a dissolve that's longer than its row is a problem, and its footage stays" {
  list = """
    001 A001 V C     10:00:00:00 10:00:02:00 01:00:00:00 01:00:02:00
    002 B001 V D 240 11:00:00:00 11:00:02:00 01:00:02:00 01:00:04:00
    """
  long = list.replace(" D ", each(" D ", " W001 "))
  expect problem_lines(long, :fps24) == [[2]] and not says_incomplete(sheet_of(long, :fps24))
  expect frames_by_reel(sheet_of(long, :fps24)) == [("A001", 288), ("B001", 48)]
  expect problem_lines(long.replace("240", "049"), :fps24) == [[2]]

  fitting = long.replace("240", "048")
  expect problem_lines(fitting, :fps24).is_empty()
  expect frames_by_reel(sheet_of(fitting, :fps24)) == [("A001", 96), ("B001", 48)]
}

test "a dissolve that follows a gap isn't also called too long" {
  list = """
    001 A001 V C     10:00:00:00 10:00:02:00 01:00:00:00 01:00:02:00
    002 B001 V D 240 11:00:00:00 11:00:02:00 01:00:03:00 01:00:05:00
    """
  expect report_of(list, :fps24).problems.map(problem => (problem.title, problem.lines))
    == [("Gap of 24 frames", [1, 2]), ("This transition follows an empty stretch", [2])]
  expect sheet_of(list, :fps24).total() == "At least 96 frames"
}
