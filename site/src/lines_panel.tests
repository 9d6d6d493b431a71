import test_tabs { BrowserTab, css, open_tab }
import ./page_helpers { column, field, open_with }

with test_tabs

const list = """
  TITLE: Demo

  1 A V C 10:00:00:00 10:00:01:00 01:00:00:00 01:00:01:00
  2 B V C 11:00:00:00 11:00:02:05 01:00:01:00 01:00:03:00
  3 C V C 12:00:00:24 12:00:02:00 01:00:03:00 01:00:04:00
  """

fn open_lines() -> BrowserTab {
  tab = open_with(list)
  tab.click("Line by line")
  tab
}

test "each line is explained, and each event's durations are compared" {
  tab = open_lines()
  expect column(tab, ".lines", 1) == ["1", "3", "4", "5"]
  expect column(tab, ".lines", 3) == ["", "24", "53", ""]
    and column(tab, ".lines", 4) == ["", "24", "48", "24"]
  expect column(tab, ".lines", 5) == ["", "Equal", "Source 5 longer", "Can't compare"]
  expect tab.texts(css(".meaning code + p"))[2]
    == "Cut to B on picture at 01:00:01:00, using 11:00:00:00 up to 11:00:02:05 of the reel. Show"
}

test "the table can be narrowed to events, to problems, or by a search" {
  tab = open_lines()
  tab.click(css(".segmented button", text: "Events"))
  expect column(tab, ".lines", 1) == ["3", "4", "5"]
  tab.click("Problems")
  expect tab.texts(css(".meaning .danger"))
    == ["Source is 5 frames too long.", "12:00:00:24 doesn't exist."]
  tab.type("Search the lines", "12:00:02")
  expect column(tab, ".lines", 1) == ["5"]
}

test "a line can be shown on the timeline, where its columns are taken apart" {
  tab = open_lines()
  tab.click("Show line 4 on the timeline")
  expect tab.texts(css(".anatomy dd")) == [
    "Line 4",
    "B",
    "V",
    "Cut",
    "11:00:00:00 → 11:00:02:05",
    "01:00:01:00 → 01:00:03:00",
    "Source 5 longer",
  ]
  expect tab.texts(css(".side dt")) == ["On the reel, 53 frames", "In the film, 48 frames"]
}

test "each comparison of durations is shown whole" {
  set_time_limit(480s)
  tab = open_tab("/")
  tab.type("Frame rate", "25 fps")
  tab.click("Line by line")
  example = tab.value(field)
  for (speed, words) in [
    ("048.0", "Doesn't fit 192% speed"),
    ("-9999.0", "Doesn't fit -39996% speed"),
  ] {
    tab.type(field, example.replace("048.0", speed))
    for width in [1400, 1024, 360] {
      tab.resize(width, 900)
      badge = tab.bounding_box(css(".lines .badge", text: words))
      cell = tab.bounding_box(css(".lines td", text: words))
      expect cell.x <= badge.x and badge.x + badge.width <= cell.x + cell.width
      expect not tab.overflows_horizontally(css(".lines .badge", text: words))
    }
  }
}
