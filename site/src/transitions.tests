import ./helpers { placed }

test "a row is unclear if it may hide the shot that a dissolve leaves" {
  shot = "1 A V C 10:00:00:00 10:00:02:00 01:00:00:00"
  dissolve = "2 B V D 012 11:00:00:00 11:00:02:00"
  joined = "{dissolve} 01:00:02:00 01:00:04:00"
  expect unclear_lines(placed(["{shot} 01:00:02:99", joined])) == [1]
  expect unclear_lines(placed(["{shot} 01:00:02:00", "{dissolve} 01:00:02:99 01:00:04:00"])) == [2]
  expect unclear_lines(placed(["{shot} 01:00:02:{each("01", "11")}", joined])) == [2]

  // A shot that lasts the whole dissolve, is black or is on another track needs nothing more.
  expect unclear_lines(placed(["{shot} 01:00:02:{each("00", "12")}", joined])).is_empty()
  expect unclear_lines(placed(["{shot.replace(" A ", " BL ")} 01:00:02:99", joined])).is_empty()
  expect unclear_lines(placed(["{shot.replace(" V ", " A ")} 01:00:02:99", joined])).is_empty()
}

test "a dissolve isn't adrift if its own event leads into it, or names no footage" {
  dissolve = "2 B V D 012 11:00:00:00 11:00:02:00 01:00:02:00 01:00:04:00"
  early = "10:00:00:00 10:00:01:00 01:00:00:00 01:00:01:00"
  joined = "2 A V C 10:00:00:00 10:00:00:00 01:00:02:00 01:00:02:00"
  expect unclear_lines(placed(["2 A V C {early}", dissolve])) == [2]
  expect unclear_lines(placed([joined, "2 S A C {early}", dissolve])).is_empty()

  // These are unclear only because of the gap before the dissolve.
  above = each("1 A V C {early}", "2 BL V C {early}")
  cuts = placed([above, dissolve])
  expect not is_adrift(cuts[1], cuts) and unclear_lines(cuts) == [2]
  expect unclear_lines(placed([above, joined.replace("2 A", "3 A"), dissolve])).is_empty()
}
