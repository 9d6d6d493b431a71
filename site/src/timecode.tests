fn label(text: Str) -> Label { parse(text) else panic("{text} isn't a label") }

test "an hour has the number of frames that the standards give" {
  hour = label("01:00:00:00")
  expect Rate.all.filter_map(rate => hour.frame(rate))
    == [86_400, 90_000, 108_000, 107_892, 172_800, 180_000, 216_000, 215_784]
}

test "drop-frame jumps over two labels a minute, except in every tenth minute" {
  rate = Rate.fps30_drop
  expect rate.timecode(1799) == "00:00:59;29"
  expect rate.timecode(1800) == "00:01:00;02"
  expect rate.timecode(17_981) == "00:09:59;29"
  expect rate.timecode(17_982) == "00:10:00;00"
  expect Rate.fps60_drop.timecode(3600) == "00:01:00;04"
}

test "a label that names no frame says why" {
  expect label("00:01:00;00").fault(:fps30_drop) == :skipped
  expect label("00:01:00;01").fault(:fps30_drop) == :skipped
  expect label("00:01:00;03").fault(:fps60_drop) == :skipped
  expect label("00:01:00:00").fault(:fps30) is none
  expect label("00:20:00;00").fault(:fps30_drop) is none
  expect label("00:00:00:24").fault(:fps24) == :frame_too_high
  expect label("00:00:00:24").fault(:fps25) is none
  expect label(each("24:00:00:00", "00:60:00:00", "00:00:60:00")).fault(:fps24) == :not_a_time
}

test "timecode starts again at midnight" {
  expect Rate.fps25.timecode(2_160_001) == "00:00:00:01"
  expect Rate.fps25.timecode(-1) == "23:59:59:24"
}

test "a label reads back as it was written" (written: Label, rate: Rate) {
  expect parse(written.write(rate)) == written
}

test "only four groups of digits make a label" {
  expect parse("1;02;03.04") == Label { hours: 1, minutes: 2, seconds: 3, frames: 4 }
  expect parse(each("", "01:00:00", "01:00:00:0", "01:00:00:000", "01:00:00:00:00")) is none
  expect parse(each(":00:00:00", "O1:00:00:00", "-1:00:00:00", "01:+1:00:00")) is none
}
