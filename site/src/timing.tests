import ./edl

fn timing(text: Str, rate: Rate) -> Timing { measure(edl.read(text).events[0], rate) }

fn sizes(timing: Timing) -> (Int?, Int?) {
  (timing.source.map(span => span.size()), timing.record.map(span => span.size()))
}

test "an end point is excluded" {
  one_frame = timing("A 10:00:00:00 10:00:00:01 01:00:00:23 01:00:01:00", :fps24)
  expect sizes(one_frame) == (1, 1) and one_frame.flaws.is_empty()
}

test "durations that agree at one rate can differ at another" {
  row = "A 10:00:00:20 10:00:02:05 01:00:00:00 01:00:01:10"
  expect sizes(timing(row, :fps25)) == (35, 35) and timing(row, :fps25).flaws.is_empty()
  expect sizes(timing(row, :fps24)) == (33, 34) and timing(row, :fps24).flaws == [:mismatch(34)]
}

test "a shot that passes over skipped labels loses no frames" {
  row = "A 10:00:59;00 10:01:01;00 01:00:00;00 01:00:01;28"
  expect sizes(timing(row, :fps30_drop)) == (58, 58)
}

test "a skipped label is flagged, and the other side is still measured" {
  skipped = timing("A 10:01:00;01 10:01:01;00 01:00:00;00 01:00:00;28", :fps30_drop)
  expect sizes(skipped) == (none, 28)
  expect skipped.flaws is [:bad_label(:source, _, :skipped)]
}

test "a non-drop reel in a drop-frame list skips nothing" {
  mixed = timing("A 10:00:59:00 10:01:00:00 01:00:00;00 01:00:01;00", :fps30_drop)
  expect sizes(mixed) == (30, 30) and mixed.flaws.is_empty()
}

test "a shot may cross midnight, but may not end before it starts" {
  expect sizes(timing("A 23:59:59:00 00:00:01:00 01:00:00:00 01:00:02:00", :fps25)) == (50, 50)
  backwards = timing("A 10:00:02:00 10:00:00:00 01:00:00:00 01:00:02:00", :fps25)
  expect sizes(backwards) == (none, 50) and backwards.flaws == [:backwards(:source)]
}

test "a speed change explains durations that differ, if it fits them" {
  row = "1 A V C 10:00:00:00 10:00:04:00 01:00:00:00 01:00:02:00\n"
  expect timing(row + "M2 A 048.0 10:00:00:00", :fps24).flaws.is_empty()
  expect timing(row + "M2 A 036.0 10:00:00:00", :fps24).flaws == [:mismatch(72)]
  expect timing(row + "M2 A 000.0 10:00:00:00", :fps24).flaws == [:mismatch(1)]
  expect timing(row + "M2 A 048.0 10:00:00:24", :fps24).flaws is [:bad_label(:source, _, _)]
}

test "a shot in reverse may give its later timecode first" {
  row = "1 A V C 10:00:02:00 10:00:00:00 01:00:00:00 01:00:02:00\nM2 A -024.0 10:00:02:00"
  expect sizes(timing(row, :fps24)) == (48, 48)
}

test "only hour 23 to hour 00 crosses midnight, even in reverse" {
  record = "01:00:00:00 01:00:02:00"
  expect timing(
    "A {each("22:59:59:00 00:00:01:00", "23:59:59:00 01:00:01:00")} {record}",
    :fps25,
  ).flaws == [:backwards(:source)]
  reversed = timing("A 23:59:59:00 00:00:01:00 {record}\nM2 A -025.0 00:00:00:24", :fps25)
  expect reversed.source == Span { start: 2_159_975, end: 2_160_025 }
}

test "a speed change may be out by its rounding, and by no more" {
  // At double speed, 20 seconds take 960 frames. The ends may be out by 3, and the speed by 2.
  (frames, fits) = each((954, false), (955, true), (965, true), (966, false), (480, true))
  row = "A 00:00:00:00 {Rate.fps24.timecode(frames)} 01:00:00:00 01:00:20:00"
  expect timing("{row}\nM2 A 048.0 00:00:00:00", :fps24).flaws.is_empty() == fits
}
