import csv
import ./film_model { Few, Film, Typo, frames_copied, frames_downloaded }
import ./helpers { picture_of, scene, sheet_of }

test "the total, the copy and the download have each frame that a film needs, once" (film: Film) {
  (sheet, needed) = (film.sheet(film.written()), film.frames_needed().keys().sorted())
  expect sheet.total() == needed.size.with_noun("frame")
  expect frames_copied(sheet) == needed and frames_downloaded(sheet) == needed
  expect not text(sheet).contains("WARNING") and not spreadsheet(sheet).contains("incomplete")
}

test "a typo never loses a frame without a warning" (film: Film, position: Few, typo: Typo) {
  sheet = film.sheet(film.written(typo: (position, typo)))
  if frames_downloaded(sheet) != film.frames_needed().keys().sorted() {
    expect sheet.total().starts_with("At least ")
    expect text(sheet).lines()[2].starts_with("WARNING: This is incomplete.")
    expect csv.rows(spreadsheet(sheet), ',')[1][6].starts_with("This is incomplete.")
  }
}

test "a reel's name can't run as a formula, and a line is only named once" {
  list = """
    1 =SUM(1) V C 10:00:00:00 10:00:01:00 01:00:00:00 01:00:01:00
    2 B V D 010 10:00:00:99 10:00:01:00 01:00:01:99 01:00:02:00
    """
  sheet = sheet_of(list, :fps25)
  expect csv.rows(spreadsheet(sheet), ',')[2][0] == "'=SUM(1)"
  expect sheet.uncounted == [2]
}

test "a drop-frame reel in a non-drop list is counted and written its own way" {
  sheet = sheet_of("A 10:00:59;00 10:01:01;00 01:00:00:00 01:00:01:28", :fps30)
  expect text(sheet).lines().last() == "  10:00:59;00 to 10:01:01;00  58 frames"
  expect csv.rows(spreadsheet(sheet), ',')[1]
    == ["A", "10:00:59;00", "10:01:01;00", "58", "29.97 drop-frame", "0", ""]
}

test "both exports say when the sound is left out, and only then" {
  (whole, picture) = (sheet_of(scene, :fps24), picture_of(scene))
  expect each(text(picture), spreadsheet(picture)).contains("Picture only. Sound is left out.")
  expect not each(text(whole), spreadsheet(whole)).contains("Picture only")
}
