fn names(hand: Hand) -> List<Text> { hand.cards.map(card => card.name) }

fn first_card_matches(typed: Str, name: Str) -> Bool {
  read(typed).cards[0].matches(name_keys.for_cards(name))
}

test first_card_matches {
  "A001", "A001"                                 => true
  "a001", "A001C003_260104_R1AB"                 => true
  "A001", "A001é"                                => true
  "A001", "A0012"                                => false
  "A00", "A001C003"                              => false
  "A001", "A00"                                  => false
  "A001", "XA001"                                => false
  "A001C", "A001C003"                            => false
  "Red", "Red 2"                                 => false
  "ÉTÉ", "e\u{301}te\u{301}"                     => true
  "SD 1: C0001", "C0001.MP4"                     => true
  "SD 1: C0001.MP4", "C0001"                     => false
  "SD 1: x ,\u{a0}c0002.mp4\t, y", "C0002.MP4"   => true
  "SD 1: Day  1\u{a0}wide.mov", "Day 1 wide.mov" => true
  "SD 1: take 10:22.mov", "take 10:22.mov"       => true
  "SD 1: x,, ", ""                               => false
}

test "lines with the same card are one card, in the place and spelling of the first" {
  hand = read(" Drive \r\n\n \u{a0}\nA001:\ndrive: MUSIC\nDRIVE : VO\n")
  expect names(hand) == ["Drive", "A001"] and hand.bad_lines.is_empty()
  expect hand.cards[0].keys == ["drive", "music", "vo"]
}

test "a line whose card's name is missing or has a comma gives no card" {
  hand = read("Red\n\nA001, A002\n : Red\nRed,: Blue")
  expect hand.cards == [Card { name: "Red", keys: ["red"] }]
  expect hand.bad_lines.map(line => (line.number, line.mistake))
    == [(3, :comma), (4, :no_name), (5, :comma)]
}

test "each line that isn't blank is a card or is pointed out" (pieces: List<Piece>) {
  text = pieces.map(piece => piece.text).join("")
  hand = read(text)
  for index, line in text.lines() {
    name = line.cut(':').0.trim()
    is_bad = hand.bad_lines.any(bad => bad.number == index + 1)
    expect is_bad == (not line.is_blank() and (name.is_empty() or name.has(',')))
    if is_bad or line.is_blank() { continue }
    expect hand.cards.count(card => name_keys.for_cards(card.name) == name_keys.for_cards(name))
      == 1
  }
}

table Piece | text: Str {
  upper     | "A"
  lower     | "a"
  digit     | "1"
  space     | " "
  colon     | ":"
  comma     | ","
  newline   | "\n"
}

test "any text can be read as cards" (text: Text) {
  expect read(text).cards.all(card => card.matches(name_keys.for_cards(card.name)))
}
