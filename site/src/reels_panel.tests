import csv
import test_tabs { BrowserTab, css, open_tab, role }
import ./helpers { first_file, scene, second_file }
import ./page_helpers { column, field, figures, finding_titles, open_with, times_said, total }
import ./timecode { Rate }

with test_tabs

const list = """
  TITLE: Demo
  B 10:00:02:00 10:00:06:00 01:00:00:00 01:00:04:00
  A 10:00:00:00 10:00:01:00 01:00:04:00 01:00:05:00
  B 10:00:00:00 10:00:03:00 01:00:05:00 01:00:08:00
  B 10:00:07:00 10:00:08:00 01:00:08:00 01:00:09:00
  """

fn ranges(tab: BrowserTab) -> List<Text> { tab.texts(css(".ranges code")) }

fn reel_totals(tab: BrowserTab) -> List<Text> { tab.texts(css(".reel, .total b")) }

fn used_again(tab: BrowserTab) -> List<Text> { column(tab, ".reels", 3) }

fn downloaded_rows(tab: BrowserTab) -> List<Text> {
  csv.rows(tab.downloads()[0].text(), ',').map(row => row.join("|"))
}

const picture_note = "Picture only. Sound is left out."

fn open_picture(text: Str) -> BrowserTab {
  tab = open_with(text)
  tab.click("Picture only")
  tab
}

test "each reel has its merged ranges, and footage that's used twice counts once" {
  tab = open_with(list)
  expect reel_totals(tab) == ["A", "24", "B", "168"]
  expect ranges(tab)
    == ["10:00:00:00 → 10:00:01:00", "10:00:00:00 → 10:00:06:00", "10:00:07:00 → 10:00:08:00"]
  expect tab.texts(css(".ranges .size")) == ["24 frames", "144 frames", "24 frames"]
  expect tab.texts(css(".ranges small")) == ["line 3", "lines 2 and 4", "line 5"]
  expect used_again(tab) == ["", "24"]
  expect figures(tab) == ["9s", "4", "2", "192 frames"]

  // The third of the range's six seconds is the one that's used twice.
  (bar, again) = (tab.bounding_box(css(".bar:has(.again)")), tab.bounding_box(css(".again")))
  expect (3.0 * (again.x - bar.x) - bar.width).abs() < 1.0
    and (6.0 * again.width - bar.width).abs() < 1.0
}

test "handles are added to the ranges and the totals, unless they make no sense" {
  tab = open_with(list)
  tab.type("Handles", "12")
  expect ranges(tab) == ["09:59:59:12 → 10:00:01:12", "09:59:59:12 → 10:00:08:12"]
  expect total(tab) == "264 frames" and tab.is_visible("To keep, with handles")
  expect tab.count(css(".handles [role=alert]")) == 0
  tab.type("Handles", each("-3", "1.5", "70000"))
  expect reel_totals(tab) == ["A", "24", "B", "168"]
    and tab.count(css(".handles [role=alert]")) == 1
}

test "the pull list can be copied" {
  tab = open_with(list)
  tab.click("Copy")
  expect tab.copied() == """
    Footage to keep for Demo
    Counted at 23.976 / 24 fps, with no handles. End points are excluded.

    A: 24 frames
      10:00:00:00 to 10:00:01:00  24 frames

    B: 168 frames
      10:00:00:00 to 10:00:06:00  144 frames
      10:00:07:00 to 10:00:08:00  24 frames

    """
}

test "the download has every reel, whatever the search shows" {
  tab = open_with(list)
  tab.type("Find a reel", "b")
  expect reel_totals(tab) == ["B", "168"]
  tab.click("Download CSV")
  expect downloaded_rows(tab)[1..] == [
    "A|10:00:00:00|10:00:01:00|24|23.976 / 24 fps|0|",
    "B|10:00:00:00|10:00:06:00|144|23.976 / 24 fps|0|",
    "B|10:00:07:00|10:00:08:00|24|23.976 / 24 fps|0|",
  ]
}

test "a pull list that's missing a line says so, wherever it goes" {
  tab = open_with("{list}\nC 10:00:00:00 10:00:61:00 01:00:09:00 01:00:10:00\nD 10:00:00:00")
  warning = "This is incomplete. The footage for lines 6 and 7 couldn't be worked out."
  expect tab.is_visible(warning) and tab.is_visible("More may be needed for line 6.")
  expect total(tab) == "At least 192 frames"
  tab.click("Copy")
  expect "{tab.copied() else ""}".contains("WARNING: {warning}")
  tab.click("Download CSV")
  expect downloaded_rows(tab)[1] == "||||||{warning}"
  expect downloaded_rows(tab).last() == "C||||||More may be needed for line 6."
}

test "a pull list that has handles says so when it leaves the page" {
  tab = open_with(list)
  tab.type("Handles", "2")
  tab.click("Download CSV")
  expect downloaded_rows(tab)[1] == "A|09:59:59:22|10:00:01:02|28|23.976 / 24 fps|2|"
  tab.click("Copy")
  expect "{tab.copied() else ""}".contains("with 2-frame handles")
}

test "the fastest speed under the longest dissolve needs the whole day" {
  tab = open_with("""
    1 A V C 10:00:00:00 10:00:02:00 01:00:00:00 01:00:02:00
    M2 A -2147483.648 10:00:00:00
    2 B V D 4294967295 11:00:00:00 11:00:02:00 01:00:02:00 01:00:04:00
    """)
  expect reel_totals(tab) == ["A", "2,073,600", "B", "48"]
}

test "a fade to black that can't be placed leaves the pull list incomplete" {
  tab = open_with("""
    1 A  V C     10:00:00:00 10:00:02:00 01:00:00:00 01:00:02:00
    2 BL V D 012 00:00:00:00 00:00:02:00 01:00:02:99 01:00:04:00
    """)
  expect total(tab) == "At least 48 frames"
  expect tab.is_visible("This is incomplete. The footage for line 2 couldn't be worked out.")
}

test "a list whose rows can't be read isn't said to need no footage" {
  black = "BL 00:00:00:00 00:00:01:00 01:00:00:00 01:00:01:00"
  tab = open_with(black)
  expect tab.is_visible("This list needs no footage.")
  tab.type(field, "{black}\nA 10:00:00:00")
  expect not tab.is_visible("This list needs no footage.")
  expect tab.is_visible("No footage could be worked out.")
}

test "emptying the handles takes them off, and is no mistake" {
  tab = open_with(list)
  tab.type("Handles", "12")
  tab.type("Handles", "")
  expect total(tab) == "192 frames" and tab.count(css(".handles [role=alert]")) == 0
}

test "files with no name leave the pull list incomplete, wherever it goes" {
  tab = open_with("{first_file}\n{second_file}")
  expect finding_titles(tab) == ["2 AX rows have no clip name"]
  expect tab.texts(css(".finding .link")) == ["Line 1", "Line 2"]
  expect reel_totals(tab) == ["AX", "120"] and total(tab) == "At least 120 frames"
  expect times_said(tab, "This is incomplete.") == [1, 1, 1]
  expect times_said(tab, "files are told apart by name alone") == [0, 0, 0]
}

test "a pull list with named files says once how they're told apart, wherever it goes" {
  tab = open_with(
    "{first_file}\nREEL AX IS CLIP C0001.MP4\n{second_file}\nREEL AX IS CLIP C0002.MP4"
  )
  expect tab.is_visible("No problems") and finding_titles(tab).is_empty()
  expect reel_totals(tab) == ["AX C0001.MP4", "96", "AX C0002.MP4", "96"]
  expect total(tab) == "192 frames"
  expect times_said(tab, "files are told apart by name alone") == [1, 1, 1]
}

test "the pull list has the sound at first, and again once the box is cleared" {
  tab = open_with(scene)
  for _ in 0..each(0, 2) { tab.click("Picture only") }
  expect not tab.is_checked("Picture only") and tab.is_visible("To keep")
  expect reel_totals(tab) == ["A001", "144", "B001", "72", "MUSIC", "168"]
  expect used_again(tab) == ["24", "", ""] and figures(tab) == ["7s", "4", "3", "384 frames"]

  // The two on the screen are the box and its label.
  expect times_said(tab, "Picture only") == [2, 0, 0]
}

test "a pull list of the picture leaves out the sound, and says so wherever it goes" {
  tab = open_picture(scene)
  expect reel_totals(tab) == ["A001", "96", "B001", "72"] and used_again(tab) == ["", ""]
  expect ranges(tab) == ["10:00:00:00 → 10:00:04:00", "11:00:00:00 → 11:00:03:00"]
  expect tab.texts(css(".ranges small")) == ["line 1", "line 2"]
  expect figures(tab) == ["7s", "4", "2", "168 frames"] and tab.is_visible("Picture to keep")
  expect times_said(tab, picture_note) == [1, 1, 1]
  expect tab.copied() == """
    Footage to keep for Untitled list
    Counted at 23.976 / 24 fps, with no handles. End points are excluded.
    Picture only. Sound is left out.

    A001: 96 frames
      10:00:00:00 to 10:00:04:00  96 frames

    B001: 72 frames
      11:00:00:00 to 11:00:03:00  72 frames

    """
  expect downloaded_rows(tab)[1..] == [
    "||||||Picture only. Sound is left out.",
    "A001|10:00:00:00|10:00:04:00|96|23.976 / 24 fps|0|",
    "B001|11:00:00:00|11:00:03:00|72|23.976 / 24 fps|0|",
  ]
}

test "the picture has its handles, and the box outlasts a reload, an edit and another list" {
  set_time_limit(120s)
  tab = open_picture(scene)
  tab.type("Handles", "12")
  if each(false, true) { tab.reload() }
  expect tab.is_checked("Picture only") and reel_totals(tab) == ["A001", "120", "B001", "96"]
  expect ranges(tab)[0] == "09:59:59:12 → 10:00:04:12"
  expect total(tab) == "216 frames" and tab.is_visible("Picture to keep, with handles")

  tab.type(field, "")
  tab.type(field, scene)
  expect total(tab) == "216 frames"
  tab.click("Examples")
  tab.click("A scene with three mistakes")
  expect tab.value(field) != scene
  expect tab.is_checked("Picture only") and tab.is_visible(picture_note)
}

test "the box is saved by itself, and is clear in a session from before there was one" {
  tab = open_picture(scene)
  tab.reload()
  expect tab.is_checked("Picture only")

  row = scene.lines()[3]
  tab.store(
    :local,
    "session",
    "\{\"text\":\"{row}\",\"rate\":\"fps25\",\"handles\":5,\"ticks\":[]}",
  )
  tab.reload()
  expect not tab.is_checked("Picture only") and reel_totals(tab) == ["MUSIC", "185"]
}

test "each of the browser's tabs has its own box" {
  first = open_with(scene)
  second = open_tab("/")
  second.click("Picture only")
  expect total(first) == "384 frames" and total(second) == "168 frames"
}

test "a pull list of the picture still warns about a sound row" {
  tab = open_with(scene.replace("00:00:17:00", "00:00:16:00"))
  expect total(tab) == "At least 360 frames"
  tab.click("Picture only")
  expect total(tab) == "At least 168 frames"
  expect times_said(tab, "The footage for line 4 couldn't be worked out.") == [1, 1, 1]
}

test "a list of sound is said to need no picture, unless a row can't be read" {
  music = scene.lines()[3]
  tab = open_with(music)
  expect reel_totals(tab) == ["MUSIC", "168"]
  tab.click("Picture only")
  expect tab.is_visible("This list needs no picture.") and tab.is_visible(picture_note)
  expect figures(tab) == ["7s", "1", "0", "0 frames"]

  tab.type(field, music.replace("00:00:17:00", "00:00:16:00"))
  expect tab.is_visible("This list needs no picture.") and total(tab) == "At least 0 frames"
  tab.type(field, "{music}\nA001 10:00:00:00")
  expect not tab.is_visible("This list needs no picture.")
  expect tab.is_visible("No picture could be worked out.")
}

// The check, the timeline's tracks, clips and colors, and Line by line.
fn rest_of_page(tab: BrowserTab) -> List<Text> {
  tab.click("Line by line")
  shown = tab.texts(css(".findings, .track-names button, .clip, .details"))
  tab.click("Footage to keep")
  shown + [tab.attribute(css("[data-track=A2] .clip"), "style") else panic("a clip has a color")]
}

test "the rest of the page still shows the sound" {
  tab = open_with(each(scene, scene.replace("00:00:17:00", "00:00:16:00")))
  before = rest_of_page(tab)
  tab.click("Picture only")
  expect rest_of_page(tab) == before
  expect tab.texts(css(".track-names button")) == ["V", "A1", "A2"]
}

test "the box and its label fit a phone" {
  tab = open_with(scene)
  tab.resize(each(320, 390), 800)
  tab.type("Handles", "12")
  tab.click("Picture only")
  (label, panel) = (tab.bounding_box(css(".picture-only")), tab.bounding_box(css(".details-body")))
  expect panel.x <= label.x and label.x + label.width <= panel.x + panel.width
  expect not tab.overflows_horizontally(css("html"))
}

// Two-second shots that are end to end in the film, each with a picture row and a sound row. They
// take turns among the reels, and start `step` frames apart.
fn long_list(shots: Int, reels: Int = 1, step: Int = 96) -> Text {
  var text = ""
  for at in 0..shots {
    (source, record) = (864_000 + step * at, 86_400 + 48 * at)
    times = [source, source + 48, record, record + 48].map(frame => Rate.fps24.timecode(frame))
    for tracks in ["V", "AA"] {
      text.add("{at + 1} A{(at % reels + 1).zero_pad(3)} {tracks} C {times.join(" ")}\n")
    }
  }

  text
}

test "thousands of shots from one reel open, take handles, reload and go on their card" {
  set_time_limit(240s)
  tab = open_tab("/")
  tab.add_file("long.edl", "text/plain", long_list(4500).bytes)
  tab.drop_files(css(".page"), ["long.edl"])
  expect figures(tab)[1..] == ["9,000", "1", "216,000 frames"]
  tab.type("Handles", "12")
  tab.reload()
  expect total(tab) == "324,000 frames"
  tab.click("Cards")
  tab.type("Cards in hand", "A001")
  expect tab.texts(css(".contents")) == ["1 reel · 324,000 frames"]
}

// The most that the page holds, in each of the places where a reel's ranges are drawn.
fn memory_for(text: Str) -> Int {
  tab = open_with(text)
  in_footage = tab.memory()
  tab.click("Cards")
  tab.type("Cards in hand", "")
  on_no_card = tab.memory()
  tab.type("Cards in hand", "A001")
  tab.click("Ranges on A001")
  most = max(in_footage, max(on_no_card, tab.memory()))
  tab.close()
  most
}

test "one reel takes about as much memory as many, whether its shots are apart or overlap" {
  set_time_limit(240s)
  many = memory_for(long_list(400, reels: 20))
  for step in [96, 24] { expect memory_for(long_list(400, step: step)) < 2 * many }
}
