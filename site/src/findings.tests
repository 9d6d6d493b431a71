import ./explain
import ./helpers { report_of }
import ./reels

fn found(text: Str, rate: Rate = :fps25) -> List<Text> {
  report_of(text, rate).found
    .map(finding => "{phrases.lines(finding.lines)}: {finding.title}. {finding.detail}")
}

test "a break on several tracks is reported once, and silence comes last" {
  expect found("""
    1 A B  C 10:00:00:00 10:00:01:00 01:00:00:00 01:00:01:00
    2 M A2 C 10:00:00:00 10:00:01:00 01:00:00:00 01:00:01:00
    3 B B  C 10:00:00:00 10:00:01:00 01:00:01:01 01:00:02:01
    4 C B  C 10:00:00:00 10:00:01:00 01:00:01:23 01:00:02:23
    """)
    == [
      "lines 1 and 3: Gap of 1 frame. Nothing is on V and A1 from 01:00:01:00 up to 01:00:01:01.",
      "lines 3 and 4: Overlap of 3 frames. More than one shot is on V and A1 from 01:00:01:23 up to 01:00:02:01.",
      "line 2: Silence of 48 frames. Nothing is on A2 from 01:00:01:00 up to 01:00:02:23.",
    ]
}

test "a key over its background is no overlap, and leaves no gap" {
  expect found("""
    1 A V K B 10:00:00:00 10:00:04:00 01:00:00:00 01:00:04:00
    1 T V K   00:00:00:00 00:00:01:00 01:00:01:00 01:00:02:00
    """)
    .is_empty()
}

test "a skipped label is flagged with its neighbors, and blamed for the gap that it leaves" {
  expect found(
    """
      A 10:00:00;00 10:00:01;00 01:00:58;00 01:00:59;00
      B 10:00:00;00 10:00:01;00 01:00:59;00 01:01:00;00
      C 10:00:00;00 10:00:01;00 01:01:00;02 01:01:01;02
      """,
    rate: :fps30_drop,
  )
    == [
      "lines 1 and 3: Gap of 30 frames. Nothing is on V from 01:00:59;00 up to 01:01:00;02. Line 2 couldn't be placed, and may belong here.",
      "line 2: 01:01:00;00 is a skipped label. Drop-frame goes from 01:00:59;29 straight to 01:01:00;02.",
    ]
}

test "each flaw in a row is explained" {
  record = "01:00:00:00 01:00:01:00"
  expect found("A 10:00:00:00 10:00:01:02 {record}")
    == ["line 1: Source is 2 frames too long. A gives 27 frames to fill 25 of the film."]
  expect found("A 10:00:00:00 10:00:01:10 {record}\nM2 A 050.0 10:00:00:00") == [
    "line 1: Source is 15 frames too short. A gives 35 frames to fill 25 of the film, which takes 50 at this speed.",
  ]
  expect found("A 10:00:00:25 10:00:02:00 {record}")
    == ["line 1: 10:00:00:25 doesn't exist. At 25 fps, a second's frames run from 00 to 24."]
  expect found("A 10:00:02:00 10:00:01:00 {record}")
    == ["line 1: The source ends before it starts. 10:00:01:00 comes before 10:00:02:00."]
  expect found("A 10:00:00:0 10:00:01:00 {record}")
    == ["line 1: Can't read this row. “10:00:00:0” isn't a timecode such as 01:00:10:12."]
}

test "a list that's counted against its own word is told so" {
  expect found("FCM: DROP FRAME")
    == ["line 1: The list says that it's drop-frame. It's being counted at 25 fps."]
  expect found("FCM: DROP FRAME", rate: :fps30_drop).is_empty()
}

// Few values, so that rows often touch, overlap, cross midnight or use a label that doesn't exist.
type Choice = Int where 0 <= it <= 3
data Time { hours: Choice, minutes: Choice, frames: Choice }
data Row { reel: Choice, columns: Choice, times: (Time, Time, Time, Time), speed: i8? }

fn written(time: Time) -> Text {
  hours = ["00", "00", "01", "23"][time.hours]
  "{hours}:0{time.minutes}:00:{["00", "02", "23", "27"][time.frames]}"
}

fn list_of(rows: [Row]) -> Text {
  var text = ""
  for row in rows {
    reel = ["A", "B", "BL", "AX"][row.reel]
    (a, b, c, d) = row.times
    columns = ["V C", "B D 030", "AA W001 002", "V K"][row.columns]
    text.add("1 {reel} {columns} {written(a)} {written(b)} {written(c)} {written(d)}\n")
    if row.speed is some(speed) { text.add("M2 {reel} {speed}.0 {written(a)}\n") }
  }

  text
}

test "in any list, a row's footage is all kept, or else the row is reported" (
  rows: List<Row>,
  rate: Rate,
  handles: u16,
) {
  report = report_of(list_of(rows), rate)
  (list, placed, reported) = (report.list, report.placed, report.problems)
  pulled = reels.pull_list(placed, handles)
  expect list.events.size == rows.size
  expect list.lines.all(line => not explain.line(line, placed).is_empty())

  for cut in placed.filter(cut => not cut.event.is_black()) {
    reel = try pulled.first_where(reel => reel.name == cut.event.reel)
    if cut.timing.source is some(source) {
      expect reel.frames >= min(source.size(), rate.per_day())
    } else {
      expect reel.unsure_lines.has(cut.event.line)
      expect reported.any(finding => finding.lines == [cut.event.line])
    }
  }
}

test "a list that says it's non-drop is told when it's counted as drop-frame" {
  expect found("FCM: NON-DROP FRAME", rate: :fps30_drop)
    == ["line 1: The list says that it's non-drop. It's being counted at 29.97 drop-frame."]
}

test "a semicolon that's counted as non-drop is pointed out once, with the reason" {
  marked = "A 10:00:00;00 10:00:01;00 01:00:00;00 01:00:01;00"
  next = "A 10:00:00:00 10:00:01:00 01:00:01;00 01:00:02;00"
  expect found("{marked}\n{next}")
    == ["line 1: 01:00:00;00 is written as drop-frame. It's being counted at 25 fps."]
  expect found("{marked}\n{next}", rate: :fps30_drop) == [
    "line 1: 10:00:00;00 is written as drop-frame. It's being counted at 29.97 / 30 non-drop, since another line says that A is.",
  ]
  expect found("{marked}\n{next.replace("A ", "B ")}", rate: :fps30_drop).is_empty()
}

test "FCM lines that disagree are pointed out by a row of each kind, and files are reels apart" {
  list = """
    FCM: NON-DROP FRAME
    AX 10:00:00:00 10:00:01:00 01:00:00:00 01:00:01:00 a.mov
    FCM: DROP FRAME
    AX 10:00:00:00 10:00:01:00 01:00:01:00 01:00:02:00 b.mov
    AX 10:00:00:00 10:00:01:00 01:00:02:00 01:00:03:00 a.mov
    """
  expect found(list, rate: :fps30) == [
    "lines 2 and 5: FCM lines disagree about AX a.mov. They make it drop-frame on line 5, and non-drop on line 2.",
  ]
}

test "a speed change is only called stray if its timecode exists" {
  list = "A 10:00:00:00 10:00:02:00 01:00:00:00 01:00:01:00\nM2 A 050.0 10:30:00:27"
  missing = "10:30:00:27 doesn't exist. At 25 fps, a second's frames run from 00 to 24."
  expect found(list) == ["line 1: {missing}"]
  expect found("{list}\nM2 A 050.0 10:00:00:00") == ["line 2: {missing}"]
  expect found(list, rate: :fps30) == [
    "line 1: Source is 30 frames too long. A gives 60 frames to fill 30 of the film.",
    "line 2: This speed change starts outside its shot. 10:30:00:27 isn't in the source on line 1, so it isn't applied.",
  ]
}

test "a transition after a gap is one problem, on however many tracks, and even if it's adrift" {
  shot = "A AA C 10:00:00:00 10:00:01:00 01:00:00:00 01:00:01:00"
  wipe = "2 B AA W001 010 11:00:00:00 11:00:01:00 01:00:01:01 01:00:02:01"
  silence =
    "lines 1 and 2: Silence of 1 frame. Nothing is on A1 and A2 from 01:00:01:00 up to 01:00:01:01."
  expect found("1 {shot}\n{wipe}") == [
    "line 2: This transition follows an empty stretch. On each of its tracks, a shot or a row of black should end at 01:00:01:01.",
    silence,
  ]
  expect found("2 {shot}\n{wipe}") == [
    "line 2: This transition doesn't meet the shot that it leaves. No other row of event 2 ends at 01:00:01:01 on its track.",
    silence,
  ]
}

test "at a rate without drop-frame, a later FCM line or a speed change's semicolon is pointed out" {
  row = "A 10:00:00:00 10:00:01:00 01:00:00:00 01:00:01:00"
  expect found("{row}\nFCM: DROP FRAME") == [
    "line 2: The list says that the reels below are drop-frame. They're being counted at 25 fps, which has no drop-frame.",
  ]
  expect found("{row}\nM2 A 025.0 10:00:00;00")
    == ["line 2: 10:00:00;00 is written as drop-frame. It's being counted at 25 fps."]
}

test "a transition that's longer than its row is told both lengths" {
  expect found("1 A V D 026 10:00:00:00 10:00:01:00 01:00:00:00 01:00:01:00") == [
    "line 1: This transition is longer than its row. It takes 26 frames from 01:00:00:00, but the row ends at 01:00:01:00.",
  ]
}

test "each way that a row can't be read has its own reason" {
  times = "10:00:00:00 10:00:02:00 01:00:00:00 01:00:02:00"
  expect found(
    """
      #12 A001 V C {times}
      {times}
      003 A001 V Q {times}
      M2 A001 fast 10:00:00:00
      M2 A001 048.0 10:00:00:00
      """,
    rate: :fps24,
  )
    == [
      "line 1: Can't read this row. “#12” looks like a comment. Take off the # to count it, or put * first to leave it out.",
      "line 2: Can't read this row. There's no reel before the timecodes.",
      "line 3: Can't read this row. “V Q” isn't a track and a transition, such as V C or AA D 024.",
      "line 4: Can't read this row. A speed change needs a reel, a speed and a timecode, as in M2 A001 048.0 10:00:00:00.",
      "line 5: Can't read this row. This speed change isn't below an event from its reel.",
    ]
}
