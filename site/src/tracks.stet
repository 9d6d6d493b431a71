// The tracks of the finished film that an event can go on.

// A key is laid over the picture, so it has a track of its own and doesn't clash with it.
pub type Track = key | picture | sound(channel: Int)

pub fn Track.title(self) -> Text {
  match self {
    :key => "Key"
    :picture => "V"
    :sound(channel) => "A{channel}"
  }
}

// Where the track goes on a timeline, from the top.
pub fn Track.order(self) -> Int {
  match self {
    :key => -1
    :picture => 0
    :sound(channel) => channel
  }
}

// The same tracks from top to bottom, with each only once.
pub fn in_order(tracks: [Track]) -> List<Track> {
  claim every track: Track { result.has(track) == tracks.has(track) }
  claim every later in 0..result.size {
    every earlier in 0..later { result[earlier] != result[later] }
  }

  var different = List<Track>()
  for track in tracks {
    if not different.has(track) { different.push(track) }
  }

  different.sorted_by(track => track.order())
}

// Reads a list's code for some tracks. B is both picture and sound, AA is the first two channels,
// and each digit is a channel, so AA/V and A12V mean the same.
pub fn parse(code: Str) -> List<Track>? {
  spelled = code.upper_ascii().replace("AA", "A12").replace("B", "VA").replace("/", "")
  if spelled == "NONE" { return List<Track>() }

  var tracks = List<Track>()
  for at, letter in spelled.bytes {
    match letter {
      'V' => tracks.push(:picture)
      'A' => if not (spelled.bytes.get(at + 1) else ' ').is_digit() { tracks.push(:sound(1)) }
      '1'..='9' if at > 0 and spelled[at - 1] != 'V' => tracks.push(:sound(Int(letter - '0')))
      else => return none
    }
  }

  if tracks.is_empty() { none } else { in_order(tracks) }
}

test "the usual codes for tracks are understood" {
  expect parse("V") == [:picture]
  expect parse(each("A", "a1")) == [:sound(1)]
  expect parse(each("B", "A/V")) == [:picture, :sound(1)]
  expect parse("A2/V") == [:picture, :sound(2)]
  expect parse(each("AA/V", "A12V", "VA1A2")) == [:picture, :sound(1), :sound(2)]
  expect parse("NONE") == []
  expect parse(each("C", "/", "2", "V2", "A001")) is none
}
