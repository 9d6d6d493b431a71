import ./film_model { Card }
import ./helpers { problem_lines, report_of, says_incomplete, sheet_of }
import ./timecode { Rate }

test "FCM lines that disagree about a reel don't hide its skipped label" {
  list = """
    FCM: DROP FRAME
    001 A001 V C 10:01:00:00 10:01:01:00 01:00:00:00 01:00:01:00
    FCM: NON-DROP FRAME
    002 A001 V C 11:00:00:00 11:00:01:00 01:00:01:00 01:00:02:00
    """
  expect problem_lines(list, :fps30_drop) == [[2, 4]]
  expect says_incomplete(sheet_of(list, :fps30_drop))

  two_reels = list.replace("002 A001", "002 B001")
  expect report_of(two_reels, :fps30_drop).problems.map(problem => problem.title)
    == ["10:01:00:00 is a skipped label"]
  expect sheet_of(two_reels, :fps30_drop).total() == "At least 30 frames"
}

test "a card is objected to, once, just when FCM lines count its rows both ways" (
  rows: List<(timecode.Mode?, Card)>,
) {
  rate = each(Rate.fps24, :fps30_drop)
  var lines = List<Text>(), mode: timecode.Mode? = none, under = Map<Size, (Text, timecode.Mode)>()
  for at, (heading, card) in rows {
    if heading is some(given) {
      lines.push(if given == :drop { "FCM: DROP FRAME" } else { "FCM: NON-DROP FRAME" })
      mode = given
    }

    times = "{rate.label(at).write(:fps30)} {rate.label(at + 1).write(:fps30)}"
    lines.push("{at} {card.written} V C {times} {times}")
    if mode is some(given) { under[lines.size] = (card.name, given) }
  }

  cards: List<Text> = ["A", "B"]
  disputed = cards.filter(
    name => under.values().has((name, :drop)) and under.values().has((name, :non_drop))
  )
  list = lines.join("\n")
  expect says_incomplete(sheet_of(list, rate)) == not disputed.is_empty()

  // A first FCM line that contradicts the rate is a problem of its own.
  var problems = problem_lines(list, rate), named = List<Text>()
  if rows.first() is some((some(first), _)) and (first == :drop) != rate.is_drop() {
    expect problems.remove(0) == [1]
  }

  // So is a later one that says drop-frame, at a rate that has none.
  for at, line in lines {
    if at > 0 and line == "FCM: DROP FRAME" and rate == :fps24 {
      problems.remove(try problems.find([at + 1]))
    }
  }

  for problem in problems {
    expect problem.size == 2 and problem[0] < problem[1]
    (one, other) = (try under.get(problem[0]), try under.get(problem[1]))
    expect one.0 == other.0 and one.1 != other.1
    named.push(one.0)
  }

  expect named.sorted() == disputed
}
