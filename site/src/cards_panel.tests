import test_tabs { BrowserTab, css, open_tab }
import ./helpers { field, figures, open_with, shoot, shoot_cards, without_line }

with test_tabs

const cards_field = "Cards in hand"

fn open_cards(list: Str, typed: Str) -> BrowserTab {
  tab = open_with(list)
  tab.click("Cards")
  tab.type(cards_field, typed)
  tab
}

// Each card's name and verdict, and then its contents or its reasons.
fn shown(tab: BrowserTab) -> Text {
  tab.texts(css(".card-name, .verdict, .contents, .reasons li")).join(" | ")
}

fn tally(tab: BrowserTab) -> Text { tab.texts(css(".tally dt, .tally dd")).join(" ") }

test "with no cards, the tab shows how to enter them" {
  tab = open_cards(shoot, "\n ")
  expect tab.has_text(css(".how"), "one card on each line") and shown(tab) == ""
  tab.type(cards_field, "A001")
  expect tab.count(css(".how")) == 0 and tally(tab) == "Keep 1 Hold 0 Can go back 0"
}

test "a card to keep shows its reels' ranges when it's asked" {
  tab = open_cards(shoot, shoot_cards)
  expect tab.count(css(".held")) == 0
  tab.click("Ranges on a001")
  expect tab.texts(css(".held .reel, .held code, .held .size, .held .badge")) == [
    "A001C003_260104_R1AB", "09:00:00:00 → 09:00:05:00", "120 frames",
    "A001C007_260104_R1AB", "09:00:02:00 → 09:00:04:00", "48 frames",
  ]
}

test "a reel that two cards match is on each, and counts once in the total" {
  typed = "A00\nA001R1AB: A001\nSD 1: C0001\nSD 2: c0001.mp4\nDrive\ndrive: MUSIC"
  tab = open_cards(shoot, typed)
  expect shown(tab)
    == [
      "A00 | Can go back",
      "A001R1AB | Keep | 2 reels · 168 frames",
      "SD 1 | Keep | 1 reel · 72 frames",
      "SD 2 | Keep | 1 reel · 72 frames",
      "Drive | Keep | 1 reel · 264 frames",
    ].join(" | ")
  expect tally(tab) == "Keep 4 Hold 0 Can go back 1" and figures(tab)[3] == "504 frames"
  expect tab.count(css(".badge", text: "1 shared")) == 2
  for card in ["SD 1", "SD 2", "Drive"] { tab.click("Ranges on {card}") }
  expect tab.texts(css(".held .reel, .held .badge"))
    == ["AX C0001.MP4", "Shared", "AX C0001.MP4", "Shared", "MUSIC"]
}

test "bad lines are pointed out, black holds its card, and an empty list holds them all" {
  list = """
    001 Red V C 10:00:00:00 10:00:04:00 01:00:00:00 01:00:04:00
    002 Black V C 11:00:00:00 11:00:04:00 01:00:04:00 01:00:08:00
    """
  tab = open_cards(list, "Red\nBlack\nBlue\nA001, A002\n: Red")
  expect tab.texts(css(".bad-lines li")) == [
    "Line 4, “A001, A002”, gives no card. A card's name can't have a comma, so give each card its own line.",
    "Line 5, “: Red”, gives no card. Put the card's name before the colon.",
  ]
  expect shown(tab)
    == [
      "Red | Keep | 1 reel · 96 frames",
      "Black | Hold | This card matches Black, which the list reads as black.",
      "Blue | Can go back",
    ].join(" | ")
  tab.type(field, "")
  expect shown(tab)
    == ["Red", "Black", "Blue"].map(card => "{card} | Hold | The list has no events.").join(" | ")
  expect tally(tab) == "Keep 0 Hold 3 Can go back 0" and tab.texts(css("[role=tab]")) == ["Cards"]
}

test "a picture's file and its sound's are on their own cards" {
  list = """
    001 AX V C 00:00:00:00 00:00:04:00 01:00:00:00 01:00:04:00
    REEL AX IS CLIP C0001.MP4
    001 AX A C 00:00:00:00 00:00:04:00 01:00:00:00 01:00:04:00
    * FROM CLIP NAME: boom.wav
    """
  tab = open_cards(list, "SD 1: C0001.MP4\nSound: boom.wav")
  expect shown(tab) == "SD 1 | Keep | 1 reel · 96 frames | Sound | Keep | 1 reel · 96 frames"
  expect figures(tab)[3] == "192 frames"
}

test "a reel with no frames keeps its card" {
  tab = open_cards("A001 10:00:00:00 10:00:00:00 01:00:00:00 01:00:00:00", "A001")
  expect shown(tab) == "A001 | Keep | 1 reel · 0 frames"
}

test "cards that are pasted beside an example aren't taken for a list" {
  tab = open_tab("/")
  example = tab.value(field)
  tab.click("Cards")
  tab.paste(cards_field, "001\n002")
  expect tab.value(cards_field) == "001\n002" and tab.value(field) == example
}

test "the browser's tabs share the cards, and each judges them by its own list" {
  one = open_cards(shoot, "A001")
  other = open_cards("B001 10:00:00:00 10:00:01:00 01:00:00:00 01:00:01:00", "A001\nB001")
  one.type("Handles", "1")
  expect one.value(cards_field) == "A001\nB001"
  expect one.texts(css(".verdict")) == ["Keep", "Hold"]
  expect other.texts(css(".verdict")) == ["Can go back", "Keep"]
}

test "cards can still be typed when the browser's storage is full" {
  tab = open_cards(shoot, "")
  tab.set_storage_full(true)
  tab.type(cards_field, "A001")
  expect tab.value(cards_field) == "A001" and shown(tab) == "A001 | Keep | 2 reels · 168 frames"
}
