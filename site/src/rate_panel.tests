import test_tabs { css }
import ./page_helpers { column, finding_titles, open_with, times_said, total }

with test_tabs

// At 24 frames a second, the first two rows' durations differ, and the third has no frame 24.
const made_at_25 = """
  A 10:00:00:20 10:00:02:05 01:00:00:00 01:00:01:10
  B 11:00:00:00 11:00:00:20 01:00:01:10 01:00:02:05
  C 12:00:00:04 12:00:00:24 01:00:02:05 01:00:03:00
  """

const drop_frame_warning = "has no drop-frame, so these counts may be wrong."

test "a wrong rate is diagnosed, and one press mends it" {
  tab = open_with(made_at_25)
  warning = "The frame rate looks wrong, so these counts may be too. Try 25 fps."
  expect tab.texts(css(".advice p")) == [
    "This looks like 25 fps. At 23.976 / 24 fps, 1 event has a timecode that can't exist and 2 events have durations that differ. At 25 fps, nothing speaks against it.",
  ]
  expect tab.is_visible(warning)
  tab.click("Switch to 25 fps")
  expect tab.value("Frame rate") == "fps25" and tab.is_visible("No problems")
  expect tab.count(css(".advice")) == 0 and not tab.is_visible(warning)
}

test "the evidence is listed for every rate" {
  tab = open_with(made_at_25)
  tab.click("Which rate?")
  expect column(tab, ".rates", 2) == ["", "Fits", "", "", "", "", "", ""]
  expect column(tab, ".rates", 3) == ["1", "0", "0", "0", "0", "0", "0", "0"]
  expect column(tab, ".rates", 4) == ["2", "0", "3", "3", "3", "3", "3", "3"]
  tab.click("Use 50 fps")
  expect tab.is_visible("50 fps (in use)") and tab.value("Frame rate") == "fps50"
}

test "the page admits it when a list can't tell one rate from another" {
  tab = open_with("FCM: DROP FRAME\nA 10:00:01:00 10:00:02:00 01:00:00:00 01:00:01:00")
  expect tab.has_text(css(".advice"), "It could equally be 59.94 drop-frame")
  tab.click("Switch to 29.97 drop-frame")
  tab.click("Which rate?")
  expect tab.texts(css(".conclusion")) == [
    "At 29.97 drop-frame, nothing speaks against it. It could equally be 59.94 drop-frame, so check the project's settings.",
  ]
  expect column(tab, ".rates", 5)[2..4] == ["Disagrees", "Agrees"]
}

test "when no rate fits, the closest is named and none is advised" {
  tab = open_with("{made_at_25}\nD 13:00:00:00 13:00:00:01 01:00:03:00 01:00:03:02")
  tab.type("Frame rate", "25 fps")
  tab.click("Which rate?")
  expect column(tab, ".rates", 2) == ["", "Closest", "", "", "", "", "", ""]
    and tab.count(css(".advice")) == 0
}

test "the warning about the rate goes with the copy and the download" {
  tab = open_with(made_at_25)
  warning = "The frame rate looks wrong, so these counts may be too. Try 25 fps."
  tab.click("Copy")
  expect "{tab.copied() else ""}".contains("WARNING: {warning}")
  tab.click("Download CSV")
  expect tab.downloads()[0].text().contains(warning)
}

test "a skipped label on a drop-frame reel isn't put down to the rate" {
  set_time_limit(120s)
  tab = open_with("""
    FCM: NON-DROP FRAME
    001 B001 V C 11:00:00:00 11:00:02:00 01:00:00:00 01:00:02:00
    FCM: DROP FRAME
    002 A001 V C 10:01:00:00 10:01:02:00 01:00:02:00 01:00:04:00
    """)
  tab.type("Frame rate", "29.97 / 30 non-drop")
  expect finding_titles(tab) == ["10:01:00:00 is a skipped label"]
  expect total(tab) == "At least 60 frames" and tab.count(css(".advice")) == 0
  tab.click("Which rate?")
  expect not tab.has_text(css(".conclusion"), "25 fps")
  tab.click("Footage to keep")
  expect times_said(tab, drop_frame_warning) == [0, 0, 0]

  tab.type("Frame rate", "25 fps")
  expect tab.texts(css(".finding .link")) == ["Line 3"] and tab.is_visible("1 problem")
  expect times_said(tab, drop_frame_warning) == [1, 1, 1]
}

test "a source's semicolons count against a rate that has no drop-frame" {
  set_time_limit(120s)
  tab = open_with("001 A001 V C 10:00:00;00 10:00:02;00 01:00:00:00 01:00:02:00")
  expect finding_titles(tab) == ["10:00:00;00 is written as drop-frame"]
  expect times_said(tab, drop_frame_warning) == [1, 1, 1]
  tab.click("Which rate?")
  expect column(tab, ".rates", 2) == ["", "", "Fits", "Fits", "", "", "Fits", "Fits"]
  expect column(tab, ".rates", 5)[1..3] == ["Disagrees with 1 event", "Not stated"]
  expect tab.texts(css(".conclusion")) == ["At 23.976 / 24 fps, 1 event is on a drop-frame reel."]

  tab.click("Switch to 29.97 / 30 non-drop")
  expect tab.is_visible("No problems") and total(tab) == "60 frames"
  tab.click("Footage to keep")
  expect times_said(tab, drop_frame_warning) == [0, 0, 0] and tab.count(css(".alert.warning")) == 0
}
