const film = Span { start: 1000, end: 2000 }

test "zooming leaves the anchor in its place, and stops at the film's ends" {
  expect zoom(film, 500, 1200, film) == Span { start: 1100, end: 1600 }
  expect zoom(film, 1, 1500, film) == Span { start: 1488, end: 1512 }
  expect zoom(Span { start: 1900, end: 2000 }, 5000, 1950, film) == film
}

test "the ruler's marks are on round labels" {
  labels =
    marks(Span { start: 86_410, end: 86_800 }, :fps24).map(frame => Rate.fps24.timecode(frame))
  expect labels == ["01:00:05:00", "01:00:10:00", "01:00:15:00"]
}

test "a drop-frame ruler marks the first label that each minute has" {
  rate = Rate.fps30_drop
  labels = marks(Span { start: 122_000, end: 130_000 }, rate).map(frame => rate.timecode(frame))
  expect labels == ["01:08:00;02", "01:09:00;02", "01:10:00;00", "01:11:00;02", "01:12:00;02"]
}

test "a ruler has a few marks, in order, wherever it is" (start: u32, size: u16, rate: Rate) {
  from = Int(start) % (2 * rate.per_day())
  window = Span { start: from, end: from + size + 1 }
  found = marks(window, rate)
  expect found.size <= most_marks + 1 and found.all(frame => window.has(frame))
  expect every at in 1..found.size { found[at - 1] < found[at] }
}
