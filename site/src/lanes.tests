import ./edl

test "each track is checked by itself, against the whole film" {
  list = edl.read("""
    1 A V   C 10:00:00:00 10:00:00:10 00:00:00:00 00:00:00:10
    2 B B   C 10:00:00:00 10:00:00:08 00:00:00:12 00:00:00:20
    3 C V   C 10:00:00:00 10:00:00:05 00:00:00:19 00:00:00:24
    4 T V   K 10:00:00:00 10:00:00:05 00:00:00:00 00:00:00:05
    """)
  lanes = check_all(cuts.place(list.events, :fps25), Span { start: 0, end: 24 })
  expect lanes.map(lane => lane.track) == [:key, :picture, :sound(1)]
  expect lanes[1].gaps == [Span { start: 10, end: 12 }]
  expect lanes[1].overlaps == [Span { start: 19, end: 20 }]
  expect lanes[2].gaps == [Span { start: 0, end: 12 }, Span { start: 20, end: 24 }]
  expect lanes[2].overlaps.is_empty()
}
