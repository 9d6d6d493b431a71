import ./edl
import ./helpers { pulled }

fn ranges(reel: Reel) -> List<Text> {
  reel.ranges.map(range => "{reel.rate.timecode(range.start)}-{reel.rate.timecode(range.end)}")
}

const reused = """
  B 10:00:02:00 10:00:06:00 01:00:00:00 01:00:04:00
  A 10:00:00:00 10:00:01:00 01:00:04:00 01:00:05:00
  BL 00:00:00:00 00:00:01:00 01:00:05:00 01:00:06:00
  B 10:00:00:00 10:00:03:00 01:00:06:00 01:00:09:00
  B 10:00:07:00 10:00:08:00 01:00:09:00 01:00:10:00
  """

test "footage that's used twice counts once, and black needs none" {
  reels = pulled(reused)
  expect reels.map(reel => (reel.name, reel.frames)) == [("A", 25), ("B", 175)]
  expect ranges(reels[1]) == ["10:00:00:00-10:00:06:00", "10:00:07:00-10:00:08:00"]
  expect spans.total(reels[1].repeated) == 25
  expect reels[1].pieces().map(piece => piece.lines) == [[1, 4], [5]]
}

test "handles widen the ranges, and can join them" {
  expect ranges(pulled(reused, handles: 12)[1])
    == ["09:59:59:13-10:00:06:12", "10:00:06:13-10:00:08:12"]
  expect ranges(pulled(reused, handles: 13)[1]) == ["09:59:59:12-10:00:08:13"]
  expect pulled("A 00:00:00:05 00:00:01:00 01:00:00:00 01:00:00:20", handles: 10)[0].frames == 35
}

test "a dissolve needs more of the shot that it leaves" {
  reels = pulled("""
    1 A V C     10:00:00:00 10:00:02:00 01:00:00:00 01:00:02:00
    2 A V C     10:00:02:00 10:00:02:00 01:00:02:00 01:00:02:00
    2 B V D 012 11:00:00:00 11:00:02:00 01:00:02:00 01:00:04:00
    """)
  expect reels.map(ranges) == [["10:00:00:00-10:00:02:12"], ["11:00:00:00-11:00:02:00"]]
  expect reels[0].repeated.is_empty()
}

test "a speed change keeps the frames that it plays, and those that its row lists" {
  row = "1 A V C 10:00:00:00 10:00:02:00 01:00:00:00 01:00:02:00\n"
  expect ranges(pulled(row + "M2 A 050.0 10:00:00:00")[0]) == ["10:00:00:00-10:00:04:00"]
  expect ranges(pulled(row + "M2 A 012.5 10:00:00:00")[0]) == ["10:00:00:00-10:00:02:00"]
  expect ranges(pulled(row + "M2 A -025.0 10:00:01:24")[0]) == ["10:00:00:00-10:00:02:00"]
  expect ranges(pulled(row + "M2 A -025.0 10:00:00:00")[0]) == ["09:59:58:01-10:00:02:00"]
}

test "a shot that crosses midnight shares footage with one that starts after it" {
  reel = pulled("""
    A 23:59:59:00 00:00:02:00 01:00:00:00 01:00:03:00
    A 00:00:01:00 00:00:03:00 01:00:03:00 01:00:05:00
    """)[0]
  expect ranges(reel) == ["00:00:00:00-00:00:03:00", "23:59:59:00-00:00:00:00"]
  expect reel.frames == 100
}

test "a reel is still listed when its only row makes no sense" {
  reel = pulled("A 10:00:00:29 10:00:02:00 01:00:00:00 01:00:02:00")[0]
  expect (reel.name, reel.frames, reel.unsure_lines) == ("A", 0, [1])
}

test "a reel's total is the number of different frames that its rows list" (
  shots: List<(Bool, u8, u8)>,
) {
  var text = "", seen = Set<(Bool, Int)>()
  for (is_first_reel, start, size) in shots {
    // The shots cluster around a minute at which drop-frame skips labels.
    (from, to) = (1700 + Int(start), 1700 + Int(start) + size)
    times = "{Rate.fps30_drop.timecode(from)} {Rate.fps30_drop.timecode(to)}"
    text.add("{if is_first_reel { "A" } else { "B" }} {times} {times}\n")
    for frame in from..to { seen.add((is_first_reel, frame)) }
  }

  for reel in pull_list(cuts.place(edl.read(text).events, :fps30_drop), 0) {
    expect reel.frames == seen.count(((is_first_reel, _)) => is_first_reel == (reel.name == "A"))
  }
}

test "a shot that plays in reverse through midnight keeps the frames before it" {
  record = "01:00:00:00 01:00:02:00"
  expect ranges(pulled("A 23:59:59:00 00:00:01:00 {record}\nM2 A -050.0 00:00:00:24")[0])
    == ["00:00:00:00-00:00:01:00", "23:59:57:00-00:00:00:00"]
  expect ranges(pulled("A 00:00:00:00 00:00:02:00 {record}\nM2 A -025.0 00:00:01:24")[0])
    == ["00:00:00:00-00:00:02:00"]
}

test "a dissolve on the third sound channel needs more of the shot that it leaves" {
  reels = pulled("""
    1 A NONE C     10:00:00:00 10:00:02:00 01:00:00:00 01:00:02:00
    1 B NONE D 012 11:00:00:00 11:00:02:00 01:00:02:00 01:00:04:00
    AUD 3
    """)
  expect ranges(reels[0]) == ["10:00:00:00-10:00:02:12"]
}

test "a frame is used again just when two rows list it, whatever the handles" (
  shots: List<(u8, u8)>,
  handles: Handles,
) {
  var text = "", uses = List.filled(512, 0)
  for (start, size) in shots {
    times = "{Rate.fps25.timecode(start)} {Rate.fps25.timecode(Int(start) + size)}"
    text.add("A {times} {times}\n")
    for frame in Int(start)..Int(start) + size { uses[frame] += 1 }
  }

  expect pulled(text, handles: handles).sum(reel => spans.total(reel.repeated))
    == uses.count(count => count > 1)
}

test "a shot in reverse that gives its time after midnight first doesn't need the whole day" {
  reel = pulled("A 00:00:01:00 23:59:59:00 01:00:00:00 01:00:02:00\nM2 A -025.0 00:00:00:24")[0]
  expect ranges(reel) == ["00:00:00:00-00:00:01:00", "23:59:59:00-00:00:00:00"]
}

test "a dissolve from a shot in reverse runs on backward, though both sides share a reel" {
  reel = pulled("""
    1 A V C     10:00:00:00 10:00:02:00 01:00:00:00 01:00:02:00
    1 A V D 025 11:00:00:00 11:00:02:00 01:00:02:00 01:00:04:00
    M2 A -025.0 10:00:01:24
    """)[0]
  expect ranges(reel) == ["09:59:59:00-10:00:02:00", "11:00:00:00-11:00:02:00"]
}

test "each range has just the lines and the repeats that meet it" (
  shots: List<(i8, u8, i8?)>,
  handles: u8,
) {
  // The shots are around midnight, and may play at any speed.
  var text = ""
  for (start, size, speed) in shots {
    (from, to) = (Rate.fps25.timecode(4 * Int(start)), Rate.fps25.timecode(4 * Int(start) + size))
    text.add("A {from} {to} {from} {to}\n")
    if speed is some(given) { text.add("M2 A {given}.0 {from}\n") }
  }

  reel = pulled(text, handles: handles).first() else return
  expect reel.pieces() == reel.ranges.map(range => Piece {
    range,
    lines: Set.of(reel.uses.filter(use => use.span.meets(range)).map(use => use.line)).keys(),
    repeated: reel.repeated.filter(span => span.meets(range)),
  })
}
