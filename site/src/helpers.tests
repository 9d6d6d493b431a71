// The lists that several files of tests start from, and short ways to run the rules on a list.
import ./cuts { Cut }
import ./edl { Edl, Meaning }
import ./footage { Handles }
import ./pull_sheet
import ./reels { Reel }
import ./report { Report }
import ./sheets { Sheet }
import ./timecode { Rate }

// A row's four timecodes, for a test in which they don't matter.
pub const times = "14:02:10:00 14:02:15:00 01:00:05:00 01:00:10:00"

pub const ten_seconds = "A001 10:00:00:00 10:00:10:00 01:00:00:00 01:00:10:00"

// The cards' tests start from this list, whose total is 504 frames.
pub const shoot = """
  001 A001C003_260104_R1AB V C 09:00:00:00 09:00:04:00 01:00:00:00 01:00:04:00
  002 A001C007_260104_R1AB V C 09:00:02:00 09:00:04:00 01:00:04:00 01:00:06:00
  003 A001C003_260104_R1AB V C 09:00:03:00 09:00:05:00 01:00:06:00 01:00:08:00
  004 AX V C 00:00:01:00 00:00:04:00 01:00:08:00 01:00:11:00
  * FROM CLIP NAME: C0001.MP4
  005 MUSIC A C 00:00:00:00 00:00:11:00 01:00:00:00 01:00:11:00
  """

pub const shoot_cards = "a001\nA002\nSD 1: C0001.MP4"

// The tests of "Picture only" start from this list, in which A001's sound outlasts its picture.
pub const scene = """
  001 A001 B C 10:00:00:00 10:00:04:00 01:00:00:00 01:00:04:00
  002 B001 V C 11:00:00:00 11:00:03:00 01:00:04:00 01:00:07:00
  003 A001 A C 10:00:03:00 10:00:06:00 01:00:04:00 01:00:07:00
  004 MUSIC A2 C 00:00:10:00 00:00:17:00 01:00:00:00 01:00:07:00
  """

// Two AX rows that have no name, and whose sources overlap.
pub const first_file = "001 AX V C 00:00:00:00 00:00:04:00 01:00:00:00 01:00:04:00"
pub const second_file = "002 AX V C 00:00:01:00 00:00:05:00 01:00:04:00 01:00:08:00"

pub fn without_line(text: Str, number: Size) -> Text {
  lines = text.lines()
  (lines[..number - 1] + lines[number..]).join("\n")
}

pub fn read_lines(lines: [Text]) -> Edl { edl.read(lines.join("\r\n")) }

pub fn meanings(list: Edl) -> List<Meaning> { list.lines.map(line => line.meaning) }

pub fn placed(rows: [Text]) -> List<Cut> { cuts.place(edl.read(rows.join("\n")).events, :fps25) }

pub fn report_of(text: Str, rate: Rate) -> Report { report.check(edl.read(text), rate) }

pub fn problem_lines(text: Str, rate: Rate) -> List<List<Size>> {
  report_of(text, rate).problems.map(problem => problem.lines)
}

pub fn sheet_of(text: Str, rate: Rate) -> Sheet {
  sheets.prepare(report_of(text, rate), "Test", 0, none)
}

pub fn picture_of(text: Str) -> Sheet {
  sheet_of(text, :fps24).picture_only(report_of(text, :fps24))
}

pub fn frames_by_reel(sheet: Sheet) -> List<(Text, Int)> {
  sheet.pulled.map(reel => (reel.name, reel.frames))
}

// The total, the copy and the download have to agree about this.
pub fn says_incomplete(sheet: Sheet) -> Bool {
  is_open = sheet.total().starts_with("At least ")
  expect pull_sheet.text(sheet).contains("WARNING: This is incomplete.") == is_open
  expect pull_sheet.spreadsheet(sheet).contains("This is incomplete.") == is_open
  is_open
}

pub fn pulled(text: Str, handles: Handles = 0) -> List<Reel> {
  reels.pull_list(cuts.place(edl.read(text).events, :fps25), handles)
}
