import ./helpers { placed }

test "a dissolve gives a tail to the shot that it leaves, on each of its tracks" {
  cuts = placed([
    "1 A V C 10:00:00:00 10:00:02:00 01:00:00:00 01:00:02:00",
    "2 S A C 10:00:00:00 10:00:02:00 01:00:00:00 01:00:02:00",
    "3 S A2 C 10:00:00:00 10:00:02:00 01:00:00:00 01:00:02:00",
    "4 A V C 10:00:02:00 10:00:02:00 01:00:02:00 01:00:02:00",
    "4 B B D 012 11:00:00:00 11:00:02:00 01:00:02:00 01:00:04:00",
  ])
  expect cuts.map(cut => cut.tail) == [0, 12, 0, 12, 0]
}

test "the shot that a dissolve leaves may come later in the list" {
  cuts = placed([
    "2 B V D 012 11:00:00:00 11:00:02:00 01:00:02:00 01:00:04:00",
    "1 A V C 10:00:00:00 10:00:02:00 01:00:00:00 01:00:02:00",
  ])
  expect cuts.map(cut => cut.tail) == [0, 12]
  expect extent(cuts) == Span { start: 90_000, end: 90_100 }
}

test "a film that starts before midnight runs straight through it" {
  cuts = placed([
    "LEADER 10:00:00:00 10:00:02:00 23:59:58:00 00:00:00:00",
    "A 10:00:00:00 10:00:02:00 00:00:00:00 00:00:02:00",
  ])
  expect extent(cuts) == Span { start: 2_159_950, end: 2_160_050 }
}

test "a list with no frames has no extent" {
  expect extent([]) is none
  expect extent(placed(["A 10:00:00:00 10:00:00:00 01:00:00:00 01:00:00:00"])) is none
}

test "a list that only starts late at night, or only at midnight, isn't moved a day" {
  source = "A 10:00:00:00 10:00:02:00"
  expect extent(placed(["{source} 00:00:00:00 00:00:02:00"])) == Span { start: 0, end: 50 }
  expect extent(placed(["{source} 23:00:00:00 23:00:02:00", "{source} 01:00:00:00 01:00:02:00"]))
    == Span { start: 90_000, end: 2_070_050 }
}
