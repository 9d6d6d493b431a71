import ./edl

const list = """
  1 A V C     00:00:04:00 00:00:06:00 00:00:00:00 00:00:01:00
  M2 A 050.0 00:00:04:00
  2 B V D 010 00:00:08:00 00:00:09:00 00:00:01:00 00:00:02:00
  3 C V C     00:00:12:00 00:00:13:00 00:00:03:00 00:00:04:00
  M2 C -025.0 00:00:12:24
  """

fn playing(frame: Int) -> List<(Text, Int?)> {
  layers(cuts.place(edl.read(list).events, :fps25), :picture, frame)
    .map(layer => (layer.cut.event.reel, layer.source_frame))
}

test "each frame of the film leads back to a frame of a reel, at the shot's speed" {
  expect playing(0) == [("A", 100)] and playing(24) == [("A", 148)]
  expect playing(49) == [("B", 224)] and playing(50).is_empty()
  expect playing(75) == [("C", 324)] and playing(99) == [("C", 300)]
}

test "both shots play for as long as a dissolve lasts" {
  expect playing(25) == [("A", 150), ("B", 200)]
  expect playing(34) == [("A", 168), ("B", 209)]
  expect playing(35) == [("B", 210)]
}
