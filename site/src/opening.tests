import test_tabs { BrowserTab, css, open_tab }
import ./helpers { ten_seconds }
import ./page_helpers { field, figures, finding_titles, open_with, total }

with test_tabs

const first = "TITLE: First\nA 10:00:00:00 10:00:01:00 01:00:00:00 01:00:01:00\n"
const second = "TITLE: Second\nB 10:00:00:00 10:00:02:00 01:00:00:00 01:00:02:00\n"

fn choose_example(tab: BrowserTab, title: Str) {
  tab.click("Examples")
  tab.click(title)
}

test "each example has what its title promises" {
  tab = open_tab("/")
  choose_example(tab, "An advert at the wrong rate")
  tab.click("Switch to 25 fps")
  expect tab.is_visible("No problems") and figures(tab)[0] == "20s"
  choose_example(tab, "News with a skipped label")
  expect finding_titles(tab) == ["15:33:00;00 is a skipped label"]
    and tab.count(css(".advice")) == 0
  choose_example(tab, "A plain table with no faults")
  expect tab.is_visible("No problems") and not tab.is_visible("Undo")
}

test "a list that's pasted into the example replaces it, and one pasted into your own adds to it" {
  tab = open_tab("/")
  tab.paste(field, first)
  expect tab.value(field) == first
  tab.paste(field, second)
  expect figures(tab)[1] == "2" and finding_titles(tab).has("A second title")
}

test "a paste outside the field opens a list, but only if it is one" {
  tab = open_with(first)
  tab.paste(css("h1"), "Lunch at one?")
  expect tab.value(field) == first and tab.is_visible("There are no events in what you pasted.")
  tab.paste(css("h1"), second)
  expect tab.value(field) == second
}

test "undo brings back a list with its rate, and doesn't lose what was typed since" {
  tab = open_with(first)
  tab.type("Frame rate", "50 fps")
  choose_example(tab, "News with a skipped label")
  tab.click("Undo")
  expect tab.value(field) == first and tab.value("Frame rate") == "fps50"

  tab.click("New list")
  expect tab.value(field) == "" and tab.is_focused(field)
  tab.paste(field, second)
  tab.click("Undo")
  expect tab.value(field) == first
  tab.click("Undo")
  expect tab.value(field) == second
}

test "a file can be dropped, with old line endings and a byte that isn't UTF-8" {
  tab = open_tab("/")
  tab.click("Next edit")
  tab.add_file("cut.edl", "text/plain", concat([second.replace("\n", "\r"), "* Caf", [u8(0xe9)]]))
  tab.drop_files(css(".page"), ["cut.edl"])
  expect figures(tab) == ["2s", "1", "1", "48 frames"]
  expect tab.texts(css(".clock")) == ["01:00:00:00"]
}

test "a file that isn't a list is refused, and so are several at once" {
  tab = open_with(first)
  tab.add_file("notes.txt", "text/plain", "Return the cameras".bytes)
  tab.add_file("cut.edl", "text/plain", second.bytes)
  tab.drop_files(css(".page"), ["notes.txt"])
  expect tab.is_visible("There are no events in notes.txt.")
  tab.drop_files(css(".page"), ["cut.edl", "notes.txt"])
  expect tab.is_visible("Open one list at a time.") and tab.value(field) == first
}

test "the list, its rate and its handles last through a reload" {
  tab = open_with(first)
  tab.type("Frame rate", "25 fps")
  tab.type("Handles", "5")
  tab.reload()
  expect tab.value(field) == first and figures(tab) == ["1s", "1", "1", "35 frames"]
}

test "two tabs each keep their own list" {
  (one, other) = (open_with(first), open_with(second))
  one.type("Handles", "1")
  expect one.value(field) == first and other.value(field) == second
  expect total(other) == "48 frames"
}

test "a file can be chosen, and chosen again after an edit" {
  tab = open_tab("/")
  tab.add_file("cut.edl", "text/plain", second.bytes)
  for _ in 0..2 {
    tab.type(field, "*")
    tab.type(css("input[type=file]"), "cut.edl")
    expect tab.value(field) == second
  }
}

test "two clips stay two when their names aren't in UTF-8" {
  tab = open_tab("/")
  row = "\nAX 00:00:00:00 00:00:01:00 01:00:00:00 01:00:01:00\n* FROM CLIP NAME: "

  // These are Дом and Лес, as Windows writes them in Russia.
  bytes = concat([row, [u8(0xc4), 0xee, 0xec], row, [u8(0xcb), 0xe5, 0xf1]])
  tab.add_file("cut.edl", "text/plain", bytes)
  tab.drop_files(css(".page"), ["cut.edl"])
  expect figures(tab)[2..] == ["2", "48 frames"]
}

test "a file in UTF-16 is read, whichever byte comes first" {
  tab = open_tab("/")
  is_big_endian = each(false, true)
  var bytes = List<u8>()
  for unit in [u16(0xfeff)] + second.bytes.map(byte => u16(byte)) {
    if is_big_endian { bytes.put_be16(unit) } else { bytes.put_le16(unit) }
  }

  tab.add_file("cut.txt", "text/plain", bytes)
  tab.drop_files(css(".page"), ["cut.txt"])
  expect figures(tab) == ["2s", "1", "1", "48 frames"] and tab.value(field) == second
}

test "a file of more than ten million bytes is refused" {
  tab = open_with(ten_seconds)
  tab.add_file("big.edl", "text/plain", second.pad_end(10_000_001).bytes)
  tab.drop_files(css(".page"), ["big.edl"])
  expect tab.is_visible("big.edl is too large to be an edit list.")
  expect tab.value(field) == ten_seconds
}
