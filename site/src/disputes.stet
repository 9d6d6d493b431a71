// Finds the reels whose rows FCM lines put under both ways of counting. A card has only one, so
// there's no telling which of its labels exist, or how far apart they are.
import ./cuts { Cut }
import ./timecode { Mode }

// The line of a reel's first row of each kind.
pub data Dispute { drop_line: Size, non_drop_line: Size }

pub fn by_reel(cuts: [Cut]) -> Map<Text, Dispute> {
  claim every reel: Text { result.has(reel) == is_disputed(reel, cuts) }

  non_drop_lines = first_lines(cuts, :non_drop)
  var found = Map<Text, Dispute>()
  for reel, drop_line in first_lines(cuts, :drop) {
    non_drop_line = non_drop_lines.get(reel) else continue
    found[reel] = Dispute { drop_line, non_drop_line }
  }

  found
}

// All of such a reel's rows are in doubt.
pub fn disputed_lines(cuts: [Cut]) -> List<Size> {
  claim every line: Size {
    result.has(line)
      == any cut in cuts { cut.event.line == line and is_disputed(cut.event.reel, cuts) }
  }

  disputed = by_reel(cuts)
  cuts.filter(cut => disputed.has(cut.event.reel)).map(cut => cut.event.line)
}

pub spec fn is_disputed(reel: Str, cuts: [Cut]) -> Bool {
  is_under(reel, :drop, cuts) and is_under(reel, :non_drop, cuts)
}

// Black has no reel whose counting could matter.
spec fn is_under(reel: Str, mode: Mode, cuts: [Cut]) -> Bool {
  any cut in cuts {
    cut.event.reel == reel and cut.event.stated_mode == mode and not cut.event.is_black()
  }
}

fn first_lines(cuts: [Cut], mode: Mode) -> Map<Text, Size> {
  claim every reel: Text { result.has(reel) == is_under(reel, mode, cuts) }

  var lines = Map<Text, Size>()
  for cut in cuts {
    event = cut.event
    if event.stated_mode == mode and not event.is_black() and not lines.has(event.reel) {
      lines[event.reel] = event.line
    }
  }

  lines
}
