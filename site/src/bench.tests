import test_tabs { BrowserTab, css, open_tab, wait }
import ./helpers { ten_seconds }
import ./page_helpers { open_with }

with test_tabs

// The record timecode, and then each reel on the monitor with its own timecode.
fn showing(tab: BrowserTab) -> Text {
  tab.texts(css(".clock, .caption b, .burn-in, .nothing, .flag")).join(" ")
}

test "a finding goes to its first frame, and the frame before it is faultless" {
  tab = open_tab("/")
  tab.click("Gap of 14 frames")
  expect showing(tab) == "Nothing on V 01:00:16:06"
  expect tab.texts(css(".anatomy"))
    == ["Gap of 14 frames. Nothing is on V and A1 from 01:00:16:06 up to 01:00:16:20."]
  tab.click("Back one frame")
  expect showing(tab) == "A001 09:14:28:17 01:00:16:05"
  tab.click("Overlap of 9 frames")
  expect showing(tab) == "B001 09:52:35:10 A002 11:07:18:06 Overlap 01:00:30:20"
}

test "the keys step by frames, seconds and edits" {
  tab = open_tab("/")
  tab.press_in(css(".bench"), "right")
  tab.press("shift+right")
  expect showing(tab) == "D001 06:41:13:09 01:00:01:01"
  tab.press("down")
  expect showing(tab) == "A001 09:14:22:10 01:00:05:14"
  tab.press("up")
  tab.press("left")
  expect showing(tab) == "D001 06:41:12:08 01:00:00:00"
}

test "a step over skipped labels moves the source by just one frame" {
  tab = open_with("A 10:00:00;00 10:00:00;10 01:00:59;29 01:01:00;11")
  tab.type("Frame rate", "29.97 drop-frame")
  tab.click("Forward one frame")
  expect showing(tab) == "A 10:00:00;01 01:01:00;02"
}

test "the monitor follows the chosen track and the slider" {
  tab = open_tab("/")
  tab.click("Track A2")
  tab.type("Playhead", "49")
  expect showing(tab) == "MUSIC 00:00:06:01 01:00:02:01"
}

test "playing stops on the last frame, and starts again from the first" {
  tab = open_with("A 10:00:00:00 10:00:01:00 01:00:00:00 01:00:01:00")
  tab.click("Play")
  wait(900ms)
  expect tab.is_visible("Pause")
  wait(300ms)
  expect showing(tab) == "A 10:00:00:23 01:00:00:23"
  tab.click("Play")
  tab.click("Pause")
  wait(1s)
  expect showing(tab) == "A 10:00:00:00 01:00:00:00"
}

test "the keys zoom in and out, and Space starts and stops playing" {
  tab = open_with(ten_seconds)
  tab.press_in(css(".bench"), "+")
  expect tab.attribute("Playhead", "style") == "--from: 0%; --to: 50%;"
  tab.press("-")
  expect tab.attribute("Playhead", "style") == "--from: 0%; --to: 100%;"

  start = showing(tab)
  tab.press("space")
  wait(1s)
  expect tab.is_visible("Pause") and showing(tab) != start
  tab.press("space")
  stopped = showing(tab)
  wait(1s)
  expect tab.is_visible("Play") and showing(tab) == stopped
}
