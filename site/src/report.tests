import ./findings { Kind }
import ./helpers { report_of }

fn kinds(text: Str, rate: Rate = :fps25) -> List<Kind> {
  report_of(text, rate).found.map(finding => finding.kind)
}

test "a second title is a problem, and a line that's ignored is only a note" {
  row = "A 10:00:00:00 10:00:01:00 01:00:00:00 01:00:01:00"
  expect kinds("Dear Sam,\nTITLE: One\n{row}\nTITLE: Two") == [:conflict, :note]
}

// With so few frames, shots often touch, overlap or leave one frame empty.
pub type Few = Int where 0 <= it <= 4

pub table Tracks | code: Str | has_picture: Bool | has_sound: Bool {
  picture        | "V"       | true              | false
  sound          | "A"       | false             | true
  both           | "B"       | true              | true
}

pub data Shot { tracks: Tracks, start: Few, size: Few }

test "the verdict on a written list agrees with a count of the shots on each frame" (
  shots: List<Shot>,
  rate: Rate,
  is_at_midnight: Bool,
) {
  // The film runs over midnight, or over a minute at which drop-frame skips labels.
  origin = if is_at_midnight { -3 } else { 60 * rate.per_second - 3 }
  var text = "", picture = List.filled(8, 0), sound = List.filled(8, 0)
  for shot in shots {
    record = "{rate.timecode(origin + shot.start)} {rate.timecode(origin + shot.start + shot.size)}"
    text.add("1 R {shot.tracks.code} C {rate.timecode(0)} {rate.timecode(shot.size)} {record}\n")
    for frame in shot.start..shot.start + shot.size {
      picture[frame] += Int(shot.tracks.has_picture)
      sound[frame] += Int(shot.tracks.has_sound)
    }
  }

  var filled = List<Int>(), has_gap = false
  for frame in 0..8 {
    if picture[frame] + sound[frame] > 0 { filled.push(frame) }
  }

  if shots.any(shot => shot.tracks.has_picture) and not filled.is_empty() {
    has_gap = picture[filled[0]..filled[filled.size - 1] + 1].has(0)
  }

  has_overlap = (picture + sound).any(count => count > 1)
  problems = report_of(text, rate).problems.map(finding => finding.kind)
  expect problems.has(:gap) == has_gap and problems.has(:overlap) == has_overlap
  expect problems.is_empty() == not (has_gap or has_overlap)
}

test "a skipped label isn't passed by counting its semicolon as non-drop" {
  skipped = "1 A V C 10:01:00;00 10:01:01;00 01:00:00;00 01:00:01;00"
  with_colons = "2 A V C 10:05:10:00 10:05:11:00 01:00:01;00 01:00:02;00"
  expect kinds(skipped, rate: each(Rate.fps24, :fps30)) == [:conflict]
  expect kinds("FCM: DROP FRAME\n{skipped}\n{with_colons}", rate: :fps30_drop) == [:conflict]
}
