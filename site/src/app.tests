import test_tabs { css, open_tab, role }
import ./helpers { scene, ten_seconds }
import ./page_helpers { field, figures, finding_titles, open_with, total }
import ./timecode { Rate }

with test_tabs

test "the page opens on an example, with its three mistakes found" {
  tab = open_tab("/")
  expect tab.texts(css("h1")) == ["The Last Lighthouse, scene 12"]
  expect tab.is_visible("3 problems")
  expect finding_titles(tab)[..3]
    == ["Gap of 14 frames", "Source is 3 frames too long", "Overlap of 9 frames"]

  // A001 has 152 frames, A002 has 391, B001 has 178, D001 has 273 and the music has 951.
  expect figures(tab) == ["39s 15f", "12", "5", "1,945 frames"]
}

test "mending a list clears its problem" {
  broken = "A 10:00:00:00 10:00:01:00 01:00:00:00 01:00:01:01"
  tab = open_with(broken)
  expect finding_titles(tab) == ["Source is 1 frame too short"] and tab.is_visible("1 problem")
  tab.type(field, broken.replace("01:01", "01:00"))
  expect finding_titles(tab).is_empty() and tab.is_visible("No problems")
}

test "another rate counts the same list differently" {
  tab = open_with("A 10:00:00:00 10:00:02:00 01:00:00:00 01:00:02:00")
  expect figures(tab) == ["2s", "1", "1", "48 frames"]
  tab.type("Frame rate", "25 fps")
  expect figures(tab) == ["2s", "1", "1", "50 frames"]
}

test "a finding puts the caret on its line, and scrolls to it" {
  comments = "* A comment\n".repeat(100)
  tab = open_with("{comments}1 A001 V C\n{comments}")
  tab.click("Line 101")
  tab.press("7")
  expect tab.value(field) == "{comments}71 A001 V C\n{comments}"

  (box, text) = (tab.bounding_box(css(".code-field")), tab.bounding_box(field))
  expect (box.y + box.height / 2.0 - (text.y + text.height / 2.0)).abs() < 40.0
}

test "text with no events is never said to have no problems" {
  tab = open_with(each("", "Dear Sam, here's the cut."))
  expect tab.texts(css(".findings [role=status]")) == [""] and figures(tab).is_empty()
  expect tab.texts(css("h1")) == ["Paste an edit decision list"]
  expect tab.is_visible("How to read a row")
}

// A feature film, with a shot every three seconds from 200 cards. One shot starts a frame late.
fn feature_film() -> Text {
  rate = Rate.fps24
  var text = "TITLE: Feature\n"
  for shot in 0..2000 {
    (source, record) = (900_000 + shot * 100, 86_400 + shot * 72 + Int(shot >= 1500))
    text.add(
      "{shot + 1} A{(shot % 200).zero_pad(3)} AA/V C {rate.timecode(source)} {rate.timecode(source + 72)}"
    )
    text.add(
      " {rate.timecode(record)} {rate.timecode(record + 72)}\n* FROM CLIP NAME: Shot {shot}\n"
    )
  }

  text
}

test "one missing frame is found in a feature film" {
  set_time_limit(120s)
  tab = open_with(feature_film())
  expect figures(tab) == ["1h 40m 1f", "2,000", "200", "144,000 frames"]
  tab.click("Gap of 1 frame")
  expect tab.texts(css(".clock")) == ["02:15:00:00"]
  expect tab.bounding_box(css(".gap")).width > 3.0
  tab.click("Show the whole film")
  tab.click("Forward one frame")
  expect tab.texts(css(".caption small")) == ["Shot 1500"]
  tab.click("Line 3002")
  tab.press("7")
  expect tab.texts(css(".anatomy dt"))[0] == "Event 71501"
}

test "clicking and typing at random never breaks the page" {
  set_time_limit(120s)
  open_tab("/").run_random_steps(80)
}

test "the sample row in the primer has no problems" {
  tab = open_with("")
  tab.paste(field, tab.texts(css(".primer code")).join(" "))
  expect tab.is_visible("No problems") and total(tab) == "101 frames"
}

test "every tab fits a narrow window" {
  tab = open_tab("/")
  tab.resize(each(320, 360, 768, 1024), 800)
  for title in ["Footage to keep", "Cards", "Line by line", "Which rate?"] {
    tab.click(title)
    expect not tab.overflows_horizontally(css("html"))
  }
}

test "the editor marks a bad timecode by itself, and a whole row whose durations differ" {
  mismatched = "B 10:00:00:00 10:00:09:00 01:00:01:00 01:00:02:00"
  tab = open_with("\nÉté 10:00:00:00 10:00:00:99 01:00:00:00 01:00:01:00\n{mismatched}")
  expect tab.texts(css(".editor .is-marked")) == ["10:00:00:99", mismatched]
}

test "rows with 32-character reel columns are shown whole in a window of 1400 pixels" {
  reel = "A001C003_260104_R1AB".pad_end(32)
  row = "000001  {reel} AA/V  W001 024 09:00:00:00 09:00:04:00 01:00:00:00 01:00:04:00 "

  // A long list has wider line numbers, and a scroll bar.
  tab = open_with("{row}{"\n*".repeat(1000)}")
  tab.resize(1400, 900)
  expect not tab.overflows_horizontally(css(".code-field"))
  expect not tab.overflows_horizontally(css("html"))
}

test "both downloads are named after the list" {
  (heading, title) = each(("", "Untitled list"), ("TITLE: Demo\n", "Demo"))
  tab = open_with("{heading}{ten_seconds}")
  tab.click("Download CSV")
  tab.click("Cards")
  tab.click("Download CSV")
  expect tab.downloads().map(file => file.name) == ["{title} pull list.csv", "{title} cards.csv"]
}

const readme: Str = embed "../../README.md"

test "the README's example runs as it's shown" {
  [_, list, _, pull_list, _, hand, _, verdicts, _] =
    readme.split_text("```\n").list() else panic("the README has four blocks")
  tab = open_tab("/")
  tab.click("New list")
  tab.paste(field, list)
  expect tab.is_visible("No problems")
  tab.click("Copy")
  expect tab.copied() == pull_list
  tab.click("Cards")
  tab.paste("Cards in hand", hand)
  tab.click("Copy")
  expect tab.copied() == verdicts
}
