import ./film_model { Film, Shot, frames_copied, frames_downloaded }
import ./helpers { frames_by_reel, picture_of, report_of, says_incomplete, scene, sheet_of }
import ./notices
import ./pull_sheet

test "a source that's too short for its place in the film leaves the total open" {
  short = sheet_of("A 10:00:00:00 10:00:01:00 01:00:00:00 01:00:10:00", :fps25)
  expect short.total() == "At least 25 frames"
  expect pull_sheet.text(short).contains("WARNING: This is incomplete. The footage for line 1")
  long = sheet_of("A 10:00:00:00 10:00:10:00 01:00:00:00 01:00:01:00", :fps25)
  expect long.total() == "250 frames"
}

test "a picture's sheet has just its own frames, whatever the sound takes from the same cards" (
  film: Film,
  sounds: List<Shot>,
  has_own_sound: Bool,
  is_sound_first: Bool,
) {
  set_time_limit(120s)
  picture = film.written(tracks: if has_own_sound { "B" } else { "V" })
  sound = Film { ..film, shots: sounds }.written(tracks: "A2", first_number: film.shots.size)
  list = if is_sound_first { sound + picture } else { picture + sound }
  sheet = film.sheet(list).picture_only(report_of(list, film.rate))

  needed = film.frames_needed().keys().sorted()
  expect sheet.total() == needed.size.with_noun("frame")
  expect frames_copied(sheet) == needed and frames_downloaded(sheet) == needed
  cards = film.shots.filter(shot => shot.card != :black).map(shot => "{shot.card.name}")
  expect sheet.pulled.map(reel => reel.name.upper_ascii()).sorted() == Set.of(cards).keys().sorted()
}

test "the picture keeps its keys, and its run-on under a dissolve" {
  list = """
    001 A001 V C 10:00:00:00 10:00:02:00 01:00:00:00 01:00:02:00
    002 A001 V C 10:00:02:00 10:00:02:00 01:00:02:00 01:00:02:00
    002 B001 V D 012 11:00:00:00 11:00:02:00 01:00:02:00 01:00:04:00
    003 B001 V K B 11:00:02:00 11:00:04:00 01:00:04:00 01:00:06:00
    003 GFX V K 000 00:00:00:00 00:00:02:00 01:00:04:00 01:00:06:00
    """
  sheet = each(sheet_of(list, :fps24), picture_of(list))
  expect frames_by_reel(sheet) == [("A001", 60), ("B001", 96), ("GFX", 48)]
  expect sheet.total() == "204 frames"
}

test "a row is left out of the picture just when it has sound and nothing else" {
  times = "10:00:00:00 10:00:01:00 01:00:00:00 01:00:01:00"
  kept = ["", "V", "V C", "B C", "AA/V C", "B K 000", "NONE C"]
  for columns in kept {
    expect picture_of("1 R1 {columns} {times}").total() == "24 frames"
  }

  for columns in ["A", "A C", "A2 C", "AA D 012", "A K 000"] {
    expect sheet_of("1 R1 {columns} {times}", :fps24).total() == "24 frames"
    expect picture_of("1 R1 {columns} {times}").pulled.is_empty()
  }

  expect picture_of("1 R1 V C {times}\nAUD 3").total() == "24 frames"
  expect picture_of("1 R1 NONE C {times}\nAUD 3").pulled.is_empty()
}

test "a run-on goes with the row that runs on, whatever tracks the transition has" {
  (shot, next) = (
    "10:00:00:00 10:00:02:00 01:00:00:00 01:00:02:00",
    "11:00:00:00 11:00:02:00 01:00:02:00 01:00:04:00",
  )
  expect frames_by_reel(picture_of("1 R1 B C {shot}\n2 R2 A D 012 {next}")) == [("R1", 60)]
  expect frames_by_reel(picture_of("1 R1 A C {shot}\n2 R2 B D 012 {next}")) == [("R2", 48)]
}

test "the picture's sheet has the warnings and the note that come from the sound" {
  list = "{scene.replace("10:00:06:00", "10:00:05:00").replace("MUSIC", "AX")} theme.wav"
  report = report_of(list, :fps24)
  whole = prepare(report, "Test", 0, :fps25)
  sheet = whole.picture_only(report)
  expect sheet.total() == "At least 168 frames" and says_incomplete(sheet)
  warnings =
    [sheet, whole].map(one => notices.for_pull_list(one).filter(notice => notice.kind.is_warning))
  expect warnings[0].size == 2 and warnings[0] == warnings[1]
  expect pull_sheet.text(sheet).contains(notices.files_note)
    and pull_sheet.spreadsheet(sheet).contains(notices.files_note)

  // The row that's in doubt can't add to A001's picture.
  expect whole.pulled[0].unsure_lines == [3] and sheet.pulled[0].unsure_lines.is_empty()
}
