import ./edl

fn placed(rows: [Text]) -> List<Cut> { place(edl.read(rows.join("\n")).events, :fps25) }

test "a dissolve gives a tail to the shot that it leaves, on each of its tracks" {
  cuts = placed([
    "1 A V C 10:00:00:00 10:00:02:00 01:00:00:00 01:00:02:00",
    "2 S A C 10:00:00:00 10:00:02:00 01:00:00:00 01:00:02:00",
    "3 S A2 C 10:00:00:00 10:00:02:00 01:00:00:00 01:00:02:00",
    "4 A V C 10:00:02:00 10:00:02:00 01:00:02:00 01:00:02:00",
    "4 B B D 012 11:00:00:00 11:00:02:00 01:00:02:00 01:00:04:00",
  ])
  expect cuts.map(cut => cut.tail) == [0, 12, 0, 12, 0]
}

test "the shot that a dissolve leaves may come later in the list" {
  cuts = placed([
    "2 B V D 012 11:00:00:00 11:00:02:00 01:00:02:00 01:00:04:00",
    "1 A V C 10:00:00:00 10:00:02:00 01:00:00:00 01:00:02:00",
  ])
  expect cuts.map(cut => cut.tail) == [0, 12]
  expect extent(cuts) == Span { start: 90_000, end: 90_100 }
}

test "a film that starts before midnight runs straight through it" {
  cuts = placed([
    "LEADER 10:00:00:00 10:00:02:00 23:59:58:00 00:00:00:00",
    "A 10:00:00:00 10:00:02:00 00:00:00:00 00:00:02:00",
  ])
  expect extent(cuts) == Span { start: 2_159_950, end: 2_160_050 }
}

test "a list with no frames has no extent" {
  expect extent([]) is none
  expect extent(placed(["A 10:00:00:00 10:00:00:00 01:00:00:00 01:00:00:00"])) is none
}

test "a list that only starts late at night, or only at midnight, isn't moved a day" {
  source = "A 10:00:00:00 10:00:02:00"
  expect extent(placed(["{source} 00:00:00:00 00:00:02:00"])) == Span { start: 0, end: 50 }
  expect extent(placed(["{source} 23:00:00:00 23:00:02:00", "{source} 01:00:00:00 01:00:02:00"]))
    == Span { start: 90_000, end: 2_070_050 }
}

test "a row is unclear if it may hide the shot that a dissolve leaves" {
  shot = "1 A V C 10:00:00:00 10:00:02:00 01:00:00:00"
  dissolve = "2 B V D 012 11:00:00:00 11:00:02:00"
  joined = "{dissolve} 01:00:02:00 01:00:04:00"
  expect unclear_lines(placed(["{shot} 01:00:02:99", joined])) == [1]
  expect unclear_lines(placed(["{shot} 01:00:02:00", "{dissolve} 01:00:02:99 01:00:04:00"])) == [2]
  expect unclear_lines(placed(["{shot} 01:00:02:{each("01", "11")}", joined])) == [2]

  // A shot that lasts the whole dissolve, is black or is on another track needs nothing more.
  expect unclear_lines(placed(["{shot} 01:00:02:{each("00", "12")}", joined])).is_empty()
  expect unclear_lines(placed(["{shot.replace(" A ", " BL ")} 01:00:02:99", joined])).is_empty()
  expect unclear_lines(placed(["{shot.replace(" V ", " A ")} 01:00:02:99", joined])).is_empty()
}

test "a dissolve isn't adrift if its own event leads into it, or names no footage" {
  dissolve = "2 B V D 012 11:00:00:00 11:00:02:00 01:00:02:00 01:00:04:00"
  early = "10:00:00:00 10:00:01:00 01:00:00:00 01:00:01:00"
  joined = "2 A V C 10:00:00:00 10:00:00:00 01:00:02:00 01:00:02:00"
  expect unclear_lines(placed(["2 A V C {early}", dissolve])) == [2]
  expect unclear_lines(placed([joined, "2 S A C {early}", dissolve])).is_empty()

  // These are unclear only because of the gap before the dissolve.
  above = each("1 A V C {early}", "2 BL V C {early}")
  cuts = placed([above, dissolve])
  expect not is_adrift(cuts[1], cuts) and unclear_lines(cuts) == [2]
  expect unclear_lines(placed([above, joined.replace("2 A", "3 A"), dissolve])).is_empty()
}
