import test_tabs { BrowserTab, css }
import ./page_helpers { field, open_with }

with test_tabs

// The film has 240 frames, and its rows are out of order.
const list = """
  3 C V C 10:00:00:00 10:00:04:00 01:00:06:00 01:00:10:00
  1 A B C 10:00:00:00 10:00:02:00 01:00:00:00 01:00:02:00
  2 B V C 10:00:00:00 10:00:04:00 01:00:03:00 01:00:07:00
  """

// Where something is drawn, in hundredths of the timeline's width.
fn drawn_at(tab: BrowserTab, selector: Str) -> (Int, Int) {
  (whole, part) = (tab.bounding_box(css(".tracks")), tab.bounding_box(css(selector)))
  (hundredths((part.x - whole.x) / whole.width), hundredths(part.width / whole.width))
}

fn hundredths(share: F64) -> Int { (share * 100.0).round().to_int_clamped(-999, 999) }

fn point_at_frame(tab: BrowserTab, track: Str, frame: Int) {
  row = css(".track[data-track={track}]")
  tab.point_at(row, tab.bounding_box(row).width * (F64(frame) + 0.5) / 240.0, 5.0)
}

fn clock(tab: BrowserTab) -> Text { tab.texts(css(".clock")).join("") }

test "shots, gaps and overlaps are drawn where they are in the film" {
  tab = open_with(list)
  expect tab.texts(css(".is-picture .clip b")) == ["C", "A", "B"]
  expect drawn_at(tab, ".is-picture .clip:nth-child(1)") == (60, 40)
  expect drawn_at(tab, ".is-picture .clip:nth-child(3)") == (30, 40)
  expect drawn_at(tab, "[data-track=A1] .clip") == (0, 20)
  expect drawn_at(tab, ".gap") == (20, 10)
  expect drawn_at(tab, ".overlap") == (60, 10)
}

test "dragging scrubs, and stops when the button is let go" {
  tab = open_with(list)
  point_at_frame(tab, "V", 30)
  tab.pointer_down()
  expect clock(tab) == "01:00:01:06"
  point_at_frame(tab, "V", 100)
  tab.pointer_up()
  point_at_frame(tab, "V", 200)
  expect clock(tab) == "01:00:04:04"
  expect drawn_at(tab, ".chosen") == (30, 40)
}

test "zooming in draws less of the film, larger" {
  tab = open_with(list)
  expect tab.is_disabled("Zoom out")
  tab.click("Zoom in")
  expect drawn_at(tab, ".gap") == (40, 20) and tab.count(css(".overlap")) == 0
  expect tab.attribute("Playhead", "style") == "--from: 0%; --to: 50%;"
  tab.click("Show the whole film")
  expect drawn_at(tab, ".gap") == (20, 10)
}

test "the playhead and the zoom stay inside a film that has shrunk" {
  tab = open_with(list)
  point_at_frame(tab, "A1", 230)
  tab.pointer_down()
  tab.pointer_up()
  tab.click("Zoom in")
  tab.type(field, "A 10:00:00:00 10:00:00:01 01:00:00:00 01:00:00:01")
  expect clock(tab) == "01:00:00:00" and drawn_at(tab, ".chosen") == (0, 100)
}

test "a zoomed timeline pans sideways, even in steps of less than a frame" {
  tab = open_with(list)
  tab.click("Zoom in")
  width = tab.bounding_box(css(".tracks")).width
  for _ in 0..30 { tab.scroll_by(css(".tracks"), width / 300.0, 0.0) }
  expect drawn_at(tab, ".gap") == (30, 20)
}

test "the ruler, a dissolve and a faulty row are drawn from the list" {
  tab = open_with("""
    1 A V C     10:00:00:00 10:00:05:01 01:00:00:00 01:00:05:00
    2 B V D 048 10:00:00:00 10:00:05:00 01:00:05:00 01:00:10:00
    """)
  expect tab.texts(css(".ruler span"))[..3] == ["01:00:00:00", "01:00:02:00", "01:00:04:00"]
  expect drawn_at(tab, ".ruler span:nth-child(3)").0 == 40
  expect drawn_at(tab, ".blend") == (50, 20)
  expect tab.texts(css(".clip.is-flawed b")) == ["A"]
}

test "a touch that's interrupted stops scrubbing" {
  tab = open_with(list)
  tab.finger_down(css(".tracks"), 1.0, 5.0)
  tab.cancel_touch()
  point_at_frame(tab, "V", 200)
  expect clock(tab) == "01:00:00:00"
}
