import ./edl
import ./helpers { pulled, read_lines, times }

test "a reel is the same however it's capitalized, and each AX file is a reel of its own" {
  list = read_lines([
    "1 Card_a V C {times}",
    "2 CARD_A V C {times}",
    "3 AX V C {times}",
    "* FROM CLIP NAME: drone.mov",
    "4 AX V C {times}",
  ])
  expect list.events.map(event => event.reel) == ["Card_a", "Card_a", "AX drone.mov", "AX"]
}

test "a reel can be counted differently from the record" {
  list = read_lines([
    "FCM: DROP FRAME",
    "1 A V C {times}",
    "FCM: NON-DROP FRAME",
    "2 B V C {times}",
    "FCM: DROP FRAME",
    "3 B V C {times}",
    "4 C V C 14:02:10:00 14:02:15:00 01:00:05;00 01:00:10;00",
  ])
  expect list.mode == :drop
  expect list.events.map(event => event.source_mode) == [none, :non_drop, :non_drop, :non_drop]
}

test "a card is one card, whatever its capitals or the spaces in its name" {
  stamps = "10:00:00:00 10:00:02:00 01:00:00:00 01:00:02:00"
  list = each(
    "Été {stamps}\nÉTÉ {stamps}\nM2 e\u{301}te\u{301} 025.0 10:00:00:00",
    "AX {stamps}\n* FROM CLIP NAME: a b\nAX {stamps}\n* FROM\u{a0}CLIP NAME:\u{a0} a\u{a0}b",
  )
  expect pulled(list).map(reel => reel.frames) == [50]
  expect edl.read(list).unreadable_lines().is_empty()
}
