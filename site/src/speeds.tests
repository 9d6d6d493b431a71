import ./edl
import ./helpers { meanings, read_lines, times }

test "a speed change goes to the side of a dissolve that it starts from" (rate: Rate, size: u8) {
  // The shots are an hour apart, and one starts at midnight.
  hour = 3600 * rate.per_second
  starts: List<Int> = each([0, hour], [hour, 0])
  (side, offset) = (each(0, 1), each(0, Int(size) - 1, Int(size)))
  sources = starts.map(start => "{rate.timecode(start)} {rate.timecode(start + size)}")
  list = read_lines([
    "1 AX V C {sources[0]} 01:00:00:00 01:00:01:00",
    "1 AX V D 012 {sources[1]} 01:00:01:00 01:00:02:00",
    "M2 AX -024.0 {rate.timecode(starts[side] + offset)}",
  ])
  expect list.events.map(event => event.speed is not none) == [side == 0, side == 1]
}

test "a speed change goes to the row that it's inside, though another's end is as near" {
  list = read_lines([
    "1 A V C 10:00:02:00 10:00:02:00 01:00:00:00 01:00:00:00",
    "1 A V D 012 10:00:00:00 10:00:02:00 01:00:00:00 01:00:02:00",
    "M2 A -024.0 10:00:01:23",
  ])
  expect list.events.map(event => event.speed is not none) == [false, true]
}

type Place = Int where 0 <= it <= 1
data Part { reel: Place, start: Place, has_length: Bool, has_picture: Bool }
type Parts = List<Part> where it.size <= 6

test "M2 lines go in order, or if there are too few, to rows with a length and then to picture" (
  parts: Parts,
  is_slowed: List<Bool>,
) {
  // A shot in reverse starts from near its end, which an empty row doesn't have.
  is_reversed = each(false, true)
  var rows = List<Text>(), speeds = List<Text>(), slowed = List<Part>()
  for at, part in parts {
    (reel, hour, end) = ("R{part.reel}", "1{part.start}:00:0", Int(part.has_length))
    columns = "1 {reel} {if part.has_picture { "V" } else { "A" }} C"
    rows.push("{columns} {hour}0:00 {hour}{end}:00 01:00:00:00 01:00:0{end}:00")
    if is_slowed.get(at) == true and (part.has_length or not is_reversed) {
      speeds.push("M2 {reel} {if is_reversed { "-12 {hour}0:20" } else { "12 {hour}0:00" }}")
      slowed.push(part)
    }
  }

  list = read_lines(rows + speeds)
  for turn, part in slowed {
    place = (part.reel, part.start)
    var rivals = List<Size>()
    for at, other in parts {
      if (other.reel, other.start) == place { rivals.push(at) }
    }

    if rivals.size > slowed.count(other => (other.reel, other.start) == place) {
      rivals.sort_by(at => (not parts[at].has_length, not parts[at].has_picture))
    }

    row = rivals[slowed[..turn].count(other => (other.reel, other.start) == place)]
    expect list.events[row].speed?.line == rows.size + turn + 1
    expect list.lines[rows.size + turn].meaning == :speed(row)
  }

  expect list.events.count(event => event.speed is not none) == speeds.size
}

test "a speed change doesn't go to a row below it, or to one that it starts outside" {
  sound = "1 A A C 10:00:00:00 10:00:02:00 01:00:00:00 01:00:02:00"
  picture = "1 A V C 10:00:00:00 10:00:01:00 01:00:00:00 01:00:01:00"
  lines: List<Text> =
    each([sound, "M2 A 048.0 10:00:00:00", picture], [sound, picture, "M2 A -024.0 10:00:01:23"])
  expect read_lines(lines).events.map(event => event.speed is not none) == [true, false]
}

test "a speed change goes to the picture, whatever ends its event or gives the other row sound" {
  rows = "1 A NONE C {times}\nAUD 3\n1 a V C {times}\nM2 A 048.0 14:02:10:00"
  list = edl.read("{rows}\n{each("", "2 A V C {times}", "1 A V C")}")
  expect list.events[0].speed is none and list.events[1].speed is not none
}

test "a speed change finds a reel whose name has a comma, with tabs or without" {
  speed = ["M2", "Interview, A", "048.0", "14:02:10:00"].join(each(" ", "\t"))
  list = edl.read("1\tInterview, A\t{times.replace(" ", "\t")}\n{speed}")
  expect list.events[0].reel == "Interview, A" and meanings(list)[1] == :speed(0)
}
