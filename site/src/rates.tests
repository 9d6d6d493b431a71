fn suggested(text: Str, rate: Rate) -> Rate? {
  list = edl.read(text)
  suggest(fit(list, rate), Rate.all.map(other => fit(list, other)))?.rate
}

const made_at_25 = """
  A 10:00:00:20 10:00:02:05 01:00:00:00 01:00:01:10
  B 11:00:00:00 11:00:00:20 01:00:01:10 01:00:02:05
  """

test "durations give a rate away even when every label exists" {
  expect fit(edl.read(made_at_25), :fps24)
    == Fit { rate: :fps24, impossible: 0, mismatched: 2, contradicts: false }
  expect suggested(made_at_25, each(Rate.fps24, :fps30, :fps30_drop, :fps50)) == :fps25
  expect suggested(made_at_25, :fps25) is none
}

test "a frame number that's too high points to the nearest rate that has it" {
  expect suggested("A 10:00:00:27 10:00:01:27 01:00:00:00 01:00:01:00", :fps24) == :fps30
}

test "a duration across a minute tells drop-frame from non-drop" {
  expect suggested("A 10:00:59:00 10:01:01:00 01:00:00:00 01:00:01:28", :fps30) == :fps30_drop
  expect suggested("A 10:00:59:00 10:01:01:00 01:00:00:00 01:00:02:00", :fps30_drop) == :fps30
}

test "what a list says about drop-frame counts as evidence" {
  row = "A 10:01:00:00 10:01:01:00 01:00:00:00 01:00:01:00"
  expect suggested(row, :fps30_drop) == :fps30
  expect suggested("FCM: DROP FRAME\n{row}", :fps30_drop) is none
  expect suggested("FCM: DROP FRAME\n{row.replace("10:01", "10:10")}", :fps24) == :fps30_drop
}

test "one real mistake doesn't get the rate blamed" {
  expect suggested(made_at_25 + "\nC 12:00:00:00 12:00:01:00 01:00:02:05 01:00:03:06", :fps25)
    is none
}

test "whole seconds fit many rates" {
  list = edl.read("FCM: NON-DROP FRAME\nA 10:00:00:00 10:00:01:00 01:00:00:00 01:00:01:00")
  fits = Rate.all.map(rate => fit(list, rate))
  expect rivals(fits[0], fits) == [:fps25, :fps30, :fps48, :fps50, :fps60]
}

test "a faultless list is never doubted at its own rate" (
  rate: Rate,
  other: Rate,
  shots: List<(u16, u8)>,
) {
  var text = "", at = 0
  for (start, size) in shots {
    source = "{rate.timecode(start)} {rate.timecode(Int(start) + size)}"
    text.add("A {source} {rate.timecode(at)} {rate.timecode(at + size)}\n")
    at += size
  }

  expect suggested(text, rate) is none
  list = edl.read(text)
  if fit(list, other).faults() > 0 {
    expect fit(list, suggested(text, other) else other).faults() == 0
  }
}

test "one skipped label doesn't get a drop-frame list taken for non-drop" {
  list = """
    A 10:01:00;00 10:01:01;00 01:00:00;00 01:00:01;00
    A 10:00:00;27 10:00:01;27 01:00:01;00 01:00:02;00
    """
  expect suggested(list, :fps24) == :fps30_drop
}

test "a speed change that isn't applied is no evidence for a rate" {
  row = "A 10:00:00:00 10:00:20:00 01:00:00:00 01:00:10:00"
  expect suggested("{row}\nM2 A 050.0 10:00:00:00", :fps24) == :fps25
  expect suggested("{row}\nM2 A 050.0 10:30:00:00", :fps24) is none
}

test "skipped labels on drop-frame reels never get a rate without drop-frame suggested" (
  shots: List<(Bool, Bool)>,
) {
  // The last shot's frame 24 counts against 24 fps.
  var text = "FCM: NON-DROP FRAME\n"
  for (is_skipped, has_semicolons) in shots {
    source = if is_skipped { "10:01:00:00 10:01:01:00" } else { "10:00:00:00 10:00:01:00" }
    mode = if has_semicolons { "NON-DROP" } else { "DROP" }
    written = if has_semicolons { source.replace(":", ";") } else { source }
    text.add("FCM: {mode} FRAME\nA {written} 01:00:00:00 01:00:01:00\n")
  }

  text.add("FCM: NON-DROP FRAME\nB 10:00:00:24 10:00:01:24 01:00:00:00 01:00:01:00")
  better = suggested(text, each(Rate.all))
  expect shots.is_empty() or better is none or better?.per_second is some(30 | 60)
}
