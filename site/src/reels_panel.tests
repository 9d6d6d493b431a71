import csv
import test_tabs { BrowserTab, css, open_tab, role }
import ./helpers { field, figures, finding_titles, open_with }

with test_tabs

const list = """
  TITLE: Demo
  B 10:00:02:00 10:00:06:00 01:00:00:00 01:00:04:00
  A 10:00:00:00 10:00:01:00 01:00:04:00 01:00:05:00
  B 10:00:00:00 10:00:03:00 01:00:05:00 01:00:08:00
  B 10:00:07:00 10:00:08:00 01:00:08:00 01:00:09:00
  """

fn ranges(tab: BrowserTab) -> List<Text> { tab.texts(css(".ranges code")) }

fn totals(tab: BrowserTab) -> List<Text> { tab.texts(css(".reel, .total b")) }

fn downloaded_rows(tab: BrowserTab) -> List<Text> {
  csv.rows(tab.downloads()[0].text(), ',').map(row => row.join("|"))
}

test "each reel has its merged ranges, and footage that's used twice counts once" {
  tab = open_with(list)
  expect totals(tab) == ["A", "24", "B", "168"]
  expect ranges(tab)
    == ["10:00:00:00 → 10:00:01:00", "10:00:00:00 → 10:00:06:00", "10:00:07:00 → 10:00:08:00"]
  expect tab.texts(css(".ranges .size")) == ["24 frames", "144 frames", "24 frames"]
  expect tab.texts(css(".ranges small")) == ["line 3", "lines 2 and 4", "line 5"]
  expect tab.texts(css(".reels tbody tr > :nth-child(3)")) == ["", "24"]
  expect figures(tab) == ["9s", "4", "2", "192 frames"]

  // The third of the range's six seconds is the one that's used twice.
  (bar, again) = (tab.bounding_box(css(".bar:has(.again)")), tab.bounding_box(css(".again")))
  expect (3.0 * (again.x - bar.x) - bar.width).abs() < 1.0
    and (6.0 * again.width - bar.width).abs() < 1.0
}

test "handles are added to the ranges and the totals, unless they make no sense" {
  tab = open_with(list)
  tab.type("Handles", "12")
  expect ranges(tab) == ["09:59:59:12 → 10:00:01:12", "09:59:59:12 → 10:00:08:12"]
  expect figures(tab)[3] == "264 frames" and tab.is_visible("To keep, with handles")
  expect tab.count(css(".handles [role=alert]")) == 0
  tab.type("Handles", each("-3", "1.5", "70000"))
  expect totals(tab) == ["A", "24", "B", "168"] and tab.count(css(".handles [role=alert]")) == 1
}

test "the pull list can be copied" {
  tab = open_with(list)
  tab.click("Copy")
  expect tab.copied() == """
    Footage to keep for Demo
    Counted at 23.976 / 24 fps, with no handles. End points are excluded.

    A: 24 frames
      10:00:00:00 to 10:00:01:00  24 frames

    B: 168 frames
      10:00:00:00 to 10:00:06:00  144 frames
      10:00:07:00 to 10:00:08:00  24 frames

    """
}

test "the download has every reel, whatever the search shows" {
  tab = open_with(list)
  tab.type("Find a reel", "b")
  expect totals(tab) == ["B", "168"]
  tab.click("Download CSV")
  expect downloaded_rows(tab)[1..] == [
    "A|10:00:00:00|10:00:01:00|24|23.976 / 24 fps|0|",
    "B|10:00:00:00|10:00:06:00|144|23.976 / 24 fps|0|",
    "B|10:00:07:00|10:00:08:00|24|23.976 / 24 fps|0|",
  ]
}

test "a pull list that's missing a line says so, wherever it goes" {
  tab = open_with("{list}\nC 10:00:00:00 10:00:61:00 01:00:09:00 01:00:10:00\nD 10:00:00:00")
  warning = "This is incomplete. The footage for lines 6 and 7 couldn't be worked out."
  expect tab.is_visible(warning) and tab.is_visible("More may be needed for line 6.")
  expect figures(tab)[3] == "At least 192 frames"
  tab.click("Copy")
  expect "{tab.copied() else ""}".contains("WARNING: {warning}")
  tab.click("Download CSV")
  expect downloaded_rows(tab)[1] == "||||||{warning}"
  expect downloaded_rows(tab).last() == "C||||||More may be needed for line 6."
}

test "a pull list that has handles says so when it leaves the page" {
  tab = open_with(list)
  tab.type("Handles", "2")
  tab.click("Download CSV")
  expect downloaded_rows(tab)[1] == "A|09:59:59:22|10:00:01:02|28|23.976 / 24 fps|2|"
  tab.click("Copy")
  expect "{tab.copied() else ""}".contains("with 2-frame handles")
}

test "the fastest speed under the longest dissolve needs the whole day" {
  tab = open_with("""
    1 A V C 10:00:00:00 10:00:02:00 01:00:00:00 01:00:02:00
    M2 A -2147483.648 10:00:00:00
    2 B V D 4294967295 11:00:00:00 11:00:02:00 01:00:02:00 01:00:04:00
    """)
  expect totals(tab) == ["A", "2,073,600", "B", "48"]
}

test "a fade to black that can't be placed leaves the pull list incomplete" {
  tab = open_with("""
    1 A  V C     10:00:00:00 10:00:02:00 01:00:00:00 01:00:02:00
    2 BL V D 012 00:00:00:00 00:00:02:00 01:00:02:99 01:00:04:00
    """)
  expect figures(tab)[3] == "At least 48 frames"
  expect tab.is_visible("This is incomplete. The footage for line 2 couldn't be worked out.")
}

test "a list whose rows can't be read isn't said to need no footage" {
  black = "BL 00:00:00:00 00:00:01:00 01:00:00:00 01:00:01:00"
  tab = open_with(black)
  expect tab.is_visible("This list needs no footage.")
  tab.type(field, "{black}\nA 10:00:00:00")
  expect not tab.is_visible("This list needs no footage.")
  expect tab.is_visible("No footage could be worked out.")
}

test "emptying the handles takes them off, and is no mistake" {
  tab = open_with(list)
  tab.type("Handles", "12")
  tab.type("Handles", "")
  expect figures(tab)[3] == "192 frames" and tab.count(css(".handles [role=alert]")) == 0
}

// How often the page, the copy and the download each say something.
fn times_said(tab: BrowserTab, words: Str) -> List<Int> {
  tab.click("Copy")
  tab.click("Download CSV")
  places: List<Text> = [tab.screen(), "{tab.copied() else ""}", tab.downloads()[0].text()]
  places.map(text => text.split_text(words).list().size - 1)
}

const first_file = "001 AX V C 00:00:00:00 00:00:04:00 01:00:00:00 01:00:04:00"
const second_file = "002 AX V C 00:00:01:00 00:00:05:00 01:00:04:00 01:00:08:00"

test "files with no name leave the pull list incomplete, wherever it goes" {
  tab = open_with("{first_file}\n{second_file}")
  expect finding_titles(tab) == ["2 AX rows have no clip name"]
  expect tab.texts(css(".finding .link")) == ["Line 1", "Line 2"]
  expect totals(tab) == ["AX", "120"] and figures(tab)[3] == "At least 120 frames"
  expect times_said(tab, "This is incomplete.") == [1, 1, 1]
  expect times_said(tab, "files are told apart by name alone") == [0, 0, 0]
}

test "a pull list with named files says once how they're told apart, wherever it goes" {
  tab = open_with(
    "{first_file}\nREEL AX IS CLIP C0001.MP4\n{second_file}\nREEL AX IS CLIP C0002.MP4"
  )
  expect tab.is_visible("No problems") and finding_titles(tab).is_empty()
  expect totals(tab) == ["AX C0001.MP4", "96", "AX C0002.MP4", "96"]
  expect figures(tab)[3] == "192 frames"
  expect times_said(tab, "files are told apart by name alone") == [1, 1, 1]
}
