import csv
import test_tabs { BrowserTab, css, open_tab }
import ./helpers { scene, shoot, shoot_cards, without_line }
import ./page_helpers { everywhere, field, figures, finding_titles, open_with, total }
import ./timecode { Rate }

with test_tabs

const cards_field = "Cards in hand"

fn open_cards(list: Str, typed: Str) -> BrowserTab {
  tab = open_with(list)
  tab.click("Cards")
  tab.type(cards_field, typed)
  tab
}

// Each card's name and verdict, and then its contents or its reasons.
fn shown(tab: BrowserTab) -> Text {
  tab.texts(css(".card-name, .verdict, .contents, .reasons li")).join(" | ")
}

fn tally(tab: BrowserTab) -> Text { tab.texts(css(".tally dt, .tally dd")).join(" ") }

fn loose(tab: BrowserTab) -> List<(Text, Bool)> {
  tab.texts(css(".loose .reel")).map(reel => (reel, tab.is_checked("{reel} is Elsewhere")))
}

fn with_music_ticked() -> BrowserTab {
  tab = open_cards(shoot, shoot_cards)
  tab.click("MUSIC is Elsewhere")
  tab
}

// What's shown for the three cards of the shoot, when the first and last are to keep.
fn three(first: Str, second: Str, last: Str) -> Text {
  "a001 | Keep | {first} | A002 | {second} | SD 1 | Keep | 1 reel · {last}"
}

test "with no cards, the tab shows how to enter them" {
  tab = open_cards(shoot, "\n ")
  expect tab.has_text(css(".how"), "one card on each line") and shown(tab) == ""
  tab.type(cards_field, "A001")
  expect tab.count(css(".how")) == 0 and tally(tab) == "Keep 1 Hold 0 Can go back 0"
}

test "a card to keep shows its reels' ranges when it's asked" {
  tab = open_cards(shoot, shoot_cards)
  expect tab.count(css(".kept")) == 0
  tab.click("Ranges on a001")
  expect tab.texts(css(".kept .reel, .kept code, .kept .size, .kept .badge")) == [
    "A001C003_260104_R1AB", "09:00:00:00 → 09:00:05:00", "120 frames",
    "A001C007_260104_R1AB", "09:00:02:00 → 09:00:04:00", "48 frames",
  ]
}

test "a reel that two cards match is on each, and counts once in the total" {
  typed = "A00\nA001R1AB: A001\nSD 1: C0001\nSD 2: c0001.mp4\nDrive\ndrive: MUSIC"
  tab = open_cards(shoot, typed)
  expect shown(tab)
    == [
      "A00 | Can go back",
      "A001R1AB | Keep | 2 reels · 168 frames",
      "SD 1 | Keep | 1 reel · 72 frames",
      "SD 2 | Keep | 1 reel · 72 frames",
      "Drive | Keep | 1 reel · 264 frames",
    ].join(" | ")
  expect tally(tab) == "Keep 4 Hold 0 Can go back 1" and total(tab) == "504 frames"
  expect tab.count(css(".badge", text: "1 shared")) == 2
  for card in ["SD 1", "SD 2", "Drive"] { tab.click("Ranges on {card}") }
  expect tab.texts(css(".kept .reel, .kept .badge"))
    == ["AX C0001.MP4", "Shared", "AX C0001.MP4", "Shared", "MUSIC"]
}

test "bad lines are pointed out, black holds its card, and an empty list holds them all" {
  list = """
    001 Red V C 10:00:00:00 10:00:04:00 01:00:00:00 01:00:04:00
    002 Black V C 11:00:00:00 11:00:04:00 01:00:04:00 01:00:08:00
    """
  tab = open_cards(list, "Red\nBlack\nBlue\nA001, A002\n: Red")
  expect tab.texts(css(".bad-lines li")) == [
    "Line 4, “A001, A002”, gives no card. A card's name can't have a comma, so give each card its own line.",
    "Line 5, “: Red”, gives no card. Put the card's name before the colon.",
  ]
  expect shown(tab)
    == [
      "Red | Keep | 1 reel · 96 frames",
      "Black | Hold | This card matches Black, which the list reads as black.",
      "Blue | Can go back",
    ].join(" | ")
  tab.type(field, "")
  expect shown(tab)
    == ["Red", "Black", "Blue"].map(card => "{card} | Hold | The list has no events.").join(" | ")
  expect tally(tab) == "Keep 0 Hold 3 Can go back 0" and tab.texts(css("[role=tab]")) == ["Cards"]
}

test "a picture's file and its sound's are on their own cards" {
  list = """
    001 AX V C 00:00:00:00 00:00:04:00 01:00:00:00 01:00:04:00
    REEL AX IS CLIP C0001.MP4
    001 AX A C 00:00:00:00 00:00:04:00 01:00:00:00 01:00:04:00
    * FROM CLIP NAME: boom.wav
    """
  tab = open_cards(list, "SD 1: C0001.MP4\nSound: boom.wav")
  expect shown(tab) == "SD 1 | Keep | 1 reel · 96 frames | Sound | Keep | 1 reel · 96 frames"
  expect total(tab) == "192 frames"
}

test "a reel with no frames keeps its card" {
  tab = open_cards("A001 10:00:00:00 10:00:00:00 01:00:00:00 01:00:00:00", "A001")
  expect shown(tab) == "A001 | Keep | 1 reel · 0 frames"
}

test "cards that are pasted beside an example aren't taken for a list" {
  tab = open_tab("/")
  example = tab.value(field)
  tab.click("Cards")
  tab.paste(cards_field, "001\n002")
  expect tab.value(cards_field) == "001\n002" and tab.value(field) == example
}

test "the browser's tabs share the cards, and each judges them by its own list" {
  one = open_cards(shoot, "A001")
  other = open_cards("B001 10:00:00:00 10:00:01:00 01:00:00:00 01:00:01:00", "A001\nB001")
  one.type("Handles", "1")
  expect one.value(cards_field) == "A001\nB001"
  expect one.texts(css(".verdict")) == ["Keep", "Hold"]
  expect other.texts(css(".verdict")) == ["Can go back", "Keep"]
}

test "cards can still be typed when the browser's storage is full" {
  tab = open_cards(shoot, "")
  tab.set_storage_full(true)
  tab.type(cards_field, "A001")
  expect tab.value(cards_field) == "A001" and shown(tab) == "A001 | Keep | 2 reels · 168 frames"
}

test "a card can go back once the music is ticked, and the sums have the handles" {
  tab = open_cards(shoot, shoot_cards)
  held = "Hold | 1 reel on no card isn't ticked as Elsewhere."
  expect shown(tab) == three("2 reels · 168 frames", held, "72 frames")
  expect loose(tab) == [("MUSIC", false)] and tally(tab) == "Keep 2 Hold 1 Can go back 0"
  tab.click("MUSIC is Elsewhere")
  expect shown(tab) == three("2 reels · 168 frames", "Can go back", "72 frames")
  expect loose(tab) == [("MUSIC", true)] and tally(tab) == "Keep 2 Hold 0 Can go back 1"
  tab.type("Handles", "12")
  expect shown(tab) == three("2 reels · 216 frames", "Can go back", "96 frames")
  tab.click("MUSIC is Elsewhere")
  expect shown(tab) == three("2 reels · 216 frames", held, "96 frames")
}

test "ticks take no reel off a card, and last through a reload but not into another list" {
  tab = open_cards(shoot, "A002")
  expect shown(tab) == "A002 | Hold | 4 reels on no card aren't ticked as Elsewhere."
  expect loose(tab).size == 4
  tab.click("Tick all as Elsewhere")
  expect shown(tab) == "A002 | Can go back"
  tab.type(cards_field, "A002\nA001")
  for _ in 0..2 {
    expect shown(tab) == "A002 | Can go back | A001 | Keep | 2 reels · 168 frames"
    expect loose(tab) == [("AX C0001.MP4", true), ("MUSIC", true)]
    tab.reload()
    tab.click("Cards")
  }

  tab.add_file("cut.edl", "text/plain", shoot.bytes)
  tab.type(css("input[type=file]"), "cut.edl")
  expect tab.texts(css(".card-name, .verdict")) == ["A002", "Hold", "A001", "Keep"]
  expect loose(tab) == [("AX C0001.MP4", false), ("MUSIC", false)]
}

test "ticking all takes just the reels that are on no card, and can be taken back" {
  tab = open_cards(shoot, "A001")
  tab.click("Tick all as Elsewhere")
  tab.type(cards_field, "")
  expect loose(tab).map(one => one.1) == [false, false, true, true]
  tab.click("Tick all as Elsewhere")
  expect loose(tab).map(one => one.1) == [true, true, true, true]
  tab.click("Tick all as Elsewhere")
  expect loose(tab).map(one => one.1) == [false, false, false, false]
}

test "edits keep the ticks, and only some problems hold a card" {
  set_time_limit(120s)
  tab = with_music_ticked()
  tab.type(field, shoot.replace("09:00:02:00 09:00:04:00", "09:00:02:00 09:00:03:00"))
  expect shown(tab) == three("2 reels · At least 144 frames", "Can go back", "At least 72 frames")
  expect tab.is_visible("This is incomplete. The footage for line 2 couldn't be worked out.")

  tab.type(field, shoot.replace("01:00:04:00 01:00:06:00", "01:00:04:00"))
  both = "Hold | A row can't be read on line 2. | The picture has a gap next to lines 1 and 3."
  expect shown(tab) == three("1 reel · At least 120 frames", both, "At least 72 frames")

  tab.type(field, without_line(shoot, 2).replace("MUSIC", "Music"))
  gap = "Hold | The picture has a gap next to lines 1 and 2."
  expect shown(tab) == three("1 reel · 120 frames", gap, "72 frames")
}

test "a file with no name holds the cards, though it's ticked" {
  tab = open_cards(shoot, shoot_cards)
  tab.type(field, without_line(shoot, 5))
  tab.click("AX is Elsewhere")
  tab.click("MUSIC is Elsewhere")
  held = "Hold | An AX row has no name on line 4."
  expect shown(tab) == "a001 | Keep | 2 reels · At least 168 frames | A002 | {held} | SD 1 | {held}"
}

test "a list that's pasted over the whole field clears the ticks, and one that's added doesn't" {
  tab = with_music_ticked()
  tab.paste(field, "\n* A comment\n")
  expect loose(tab) == [("MUSIC", true)]
  if each(false, true) { tab.type(field, "\n") } else { tab.press_in(field, "ctrl+a") }
  tab.paste(field, shoot)
  expect figures(tab)[1] == "5" and loose(tab) == [("MUSIC", false)]
}

test "undo brings back a list's own ticks, and not those of the list that replaced it" {
  set_time_limit(120s)
  tab = with_music_ticked()
  tab.paste(css("h1"), shoot.replace("A001C007", "B001C007"))
  tab.click("B001C007_260104_R1AB is Elsewhere")
  expect loose(tab) == [("B001C007_260104_R1AB", true), ("MUSIC", false)]
  tab.click("Undo")
  tab.type(field, shoot.replace("A001C007", "B001C007"))
  expect loose(tab) == [("B001C007_260104_R1AB", false), ("MUSIC", true)]
}

test "one tab's ticks don't reach another's list" {
  (other, one) = (open_cards(shoot, shoot_cards), with_music_ticked())
  expect loose(one) == [("MUSIC", true)] and loose(other) == [("MUSIC", false)]
}

test "a session that was saved before there were cards still opens" {
  tab = open_tab("/")
  row = "A 10:00:00:00 10:00:01:00 01:00:00:00 01:00:01:00"
  tab.store(:local, "session", "\{\"text\":\"{row}\",\"rate\":\"fps25\",\"handles\":5}")
  tab.reload()
  tab.click("Cards")
  expect total(tab) == "35 frames" and loose(tab) == [("A", false)]
}

test "a card is kept for its sound, though the pull list has the picture only" {
  tab = open_cards(scene, "A001\nB001\nDrive: MUSIC")
  before = everywhere(tab)
  tab.click("Footage to keep")
  tab.click("Picture only")
  tab.click("Cards")
  expect total(tab) == "168 frames" and everywhere(tab) == before
  expect shown(tab)
    == [
      "A001 | Keep | 1 reel · 144 frames",
      "B001 | Keep | 1 reel · 72 frames",
      "Drive | Keep | 1 reel · 168 frames",
    ].join(" | ")
}

test "the tab, its copy and its download have the pull list's warnings and note" {
  set_time_limit(120s)
  tab = with_music_ticked()
  for text in everywhere(tab) {
    expect text.contains("for this list alone") and text.contains("told apart by name alone")
    expect not text.contains("This is incomplete.") and not text.contains("rate looks wrong")
  }

  tab.type(field, shoot.replace("09:00:02:00 09:00:04:00", "09:00:02:00 09:00:03:00"))
  for text in everywhere(tab) {
    expect text.contains("This is incomplete.") and text.contains("At least 144 frames")
  }

  tab.type(field, "A 10:00:00:24 10:00:01:24 01:00:00:00 01:00:01:00")
  for text in everywhere(tab) {
    expect text.contains("rate looks wrong") and not text.contains("told apart by name alone")
  }
}

test "cards and ticks change neither the check nor the pull list" {
  tab = open_with(without_line(shoot, 5))
  before = (everywhere(tab), figures(tab), tab.texts(css(".findings")))
  tab.click("Cards")
  tab.type(cards_field, "{shoot_cards}\nB: A001")
  tab.click("Tick all as Elsewhere")
  tab.click("Footage to keep")
  expect (everywhere(tab), figures(tab), tab.texts(css(".findings"))) == before
}

test "sixty cards share out two thousand reels" {
  set_time_limit(120s)
  var list = "", reels = List<Text>(), hand = List<Text>()
  for card in 1..=60 { hand.push("A{card.zero_pad(3)}") }
  for at in 0..2000 {
    reels.push("{hand[at / 40]}C{(at % 40 + 1).zero_pad(3)}")
    record = "{Rate.fps24.timecode(24 * at)} {Rate.fps24.timecode(24 * at + 24)}"
    list.add("{at + 1} {reels[at]} V C 10:00:00:00 10:00:01:00 {record}\n")
  }

  tab = open_cards(list, hand.join("\n"))
  expect tally(tab) == "Keep 50 Hold 0 Can go back 10" and tab.texts(css(".card-name")) == hand
  expect tab.texts(css(".contents")) == List.filled(50, "40 reels · 960 frames")

  [_, copied, downloaded] = everywhere(tab) else panic("there are three places")
  verdicts = hand.map(card => "{card}: {if card <= "A050" { "Keep" } else { "Can go back" }}")
  lines = copied.lines().map(line => "{line}")
  expect lines.filter(line => line.starts_with("A0")) == verdicts
  expect lines.filter(line => line.starts_with("  A0")) == reels.map(reel => "  {reel}: 24 frames")
  rows = csv.rows(downloaded, ',')[2..]
  expect rows.filter(row => row[2] == "").map(row => "{row[0]}: {row[1]}") == verdicts
  expect rows.filter(row => row[2] != "").map(row => (row[0], row[2]))
    == reels.map(reel => ("{reel[..4]}", reel))
}

test "long names and open ranges fit a narrow window, and so do all the tabs" {
  long = "A_long_name_".repeat(8)
  tab = open_cards(shoot.replace("MUSIC", "M{long}"), "{long}: A001, C0001\nC0001\nB\n{long},")
  tab.click("Ranges on {long}")
  for width in [360, 768, 1024] {
    tab.resize(width, 800)
    for part in ["html", "[role=tablist]", ".details", ".verdicts", ".loose"] {
      expect not tab.overflows_horizontally(css(part))
    }
  }
}

test "the reels on no card run on to a second page, and ticking all takes those too" {
  set_time_limit(120s)
  var list = ""
  for at in 0..102 {
    record = "{Rate.fps24.timecode(at)} {Rate.fps24.timecode(at + 1)}"
    list.add("A001C{at.zero_pad(3)} 10:00:00:00 10:00:00:01 {record}\n")
  }

  tab = open_cards("{list}VO A 10:00:00:00 10:00:00:01 00:00:00:00 00:00:00:01", "B")
  tab.click("Tick all as Elsewhere")
  expect shown(tab) == "B | Can go back" and tab.count(css(".loose .reel")) == 100
  tab.click("Next page")
  tab.click("A001C101 is Elsewhere")
  expect loose(tab) == [("A001C100", true), ("A001C101", false), ("VO", true)]
  expect shown(tab) == "B | Hold | 1 reel on no card isn't ticked as Elsewhere."

  // The one that's left isn't stranded on a page that has gone.
  tab.type(cards_field, "A001")
  expect loose(tab) == [("VO", true)]
}

test "a card is held when the list names its file, though the file's row has a reel" {
  list = """
    001 A001 V C 10:00:00:00 10:00:02:00 01:00:00:00 01:00:02:00
    * FROM CLIP NAME: C0002.MP4
    * FROM CLIP NAME: ZOOM0001.WAV
    """
  tab = open_cards(list, "A001\nSD 2: C0002.MP4\nSD 3: ZOOM0001.WAV\nSD 4: C0004.MP4")
  reasons = ["The list names C0002.MP4 on line 2.", "The list names ZOOM0001.WAV on line 3."]
  expect shown(tab)
    == [
      "A001 | Keep | 1 reel · 48 frames",
      "SD 2 | Hold | {reasons[0]}",
      "SD 3 | Hold | {reasons[1]}",
      "SD 4 | Can go back",
    ].join(" | ")
  expect everywhere(tab).all(text => reasons.all(reason => text.contains(reason)))
  expect tab.is_visible("No problems") and total(tab) == "48 frames"
}

test "the warnings come in one order, before the note about this list alone" {
  list = """
    001 A001 V C 10:00:00;00 10:00:02;00 01:00:00:00 01:00:02:00
    002 A001 V C 10:00:04:00
    """
  warnings: List<Text> = [
    "This is incomplete. The footage for line 2 couldn't be worked out.",
    "The list has drop-frame timecode on line 1, but 23.976 / 24 fps has no drop-frame, so these counts may be wrong.",
    "The frame rate looks wrong, so these counts may be too. Try 29.97 / 30 non-drop.",
  ]
  note = "These verdicts are for this list alone. Another cut may need other cards."
  marked = warnings.map(warning => "WARNING: {warning}").join("\n")
  tab = open_cards(list, "A001\nA002")
  expect shown(tab)
    == "A001 | Keep | 1 reel · At least 48 frames | A002 | Hold | A row can't be read on line 2."
  expect tab.texts(css(".details .alert.warning")) == warnings
  expect tab.texts(css(".details .alert")) == warnings + [note]
  [_, copied, downloaded] = everywhere(tab) else panic("there are three places")
  expect copied.contains("excluded.\n{marked}\nNote: {note}\n\n")
  expect csv.rows(downloaded, ',')[1..5].map(row => row[9]) == warnings + [note]

  tab.click("Footage to keep")
  expect everywhere(tab)[1].contains("excluded.\n{marked}\n\n")
}

test "ten rows with no name get four links, eight lines in the warning and all ten in a reason" {
  var list = ""
  for at in 0..10 {
    record = "01:00:{at.zero_pad(2)}:00 01:00:{(at + 1).zero_pad(2)}:00"
    list.add("AX 10:00:00:00 10:00:01:00 {record}\n")
  }

  tab = open_cards(list, "A002")
  expect tab.is_visible("1 problem") and finding_titles(tab) == ["10 AX rows have no clip name"]
  expect tab.texts(css(".finding .link")) == ["Line 1", "Line 2", "Line 3", "Line 4"]
  expect total(tab) == "At least 24 frames"
  expect tab.has_text(css(".alert.warning"), "for lines 1, 2, 3, 4, 5, 6, 7, 8 and 2 more couldn't")
  tab.click("AX is Elsewhere")
  expect shown(tab)
    == "A002 | Hold | An AX row has no name on lines 1, 2, 3, 4, 5, 6, 7, 8, 9 and 10."
}
