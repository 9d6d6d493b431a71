fn span(start: Int, end: Int) -> Span { Span { start, end } }

test "spans that touch are joined, and those a frame apart are not" {
  expect merge([span(10, 20), span(21, 30), span(0, 10)]) == [span(0, 20), span(21, 30)]
}

test "frames that are used twice count once" {
  expect total(merge([span(0, 100), span(40, 60), span(90, 110), span(0, 100)])) == 110
}

test "an end point is excluded, so a clean cut is neither a gap nor an overlap" {
  cuts = [span(0, 10), span(10, 20)]
  expect gaps(cuts, span(0, 20)).is_empty() and overlaps(cuts).is_empty()
  expect gaps([span(0, 10), span(11, 20)], span(0, 20)) == [span(10, 11)]
  expect overlaps([span(0, 11), span(10, 20)]) == [span(10, 11)]
}

test "a long span hides no overlap and makes no gap behind a short one" {
  cuts = [span(70, 80), span(0, 100), span(20, 30)]
  expect overlaps(cuts) == [span(20, 30), span(70, 80)]
  expect gaps(cuts, span(-5, 120)) == [span(-5, 0), span(100, 120)]
}

test "an empty span has no frames" {
  expect merge([span(5, 5)]).is_empty()
  expect overlaps([span(0, 10), span(5, 5)]).is_empty()
  expect gaps([span(5, 5)], span(0, 10)) == [span(0, 10)]
  expect not span(5, 5).meets(span(0, 10))
}
