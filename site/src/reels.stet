// The pull list: the footage that has to be kept from each reel.
import ./cuts { Cut }
import ./footage { Handles }
import ./spans { Span, are_merged, covers }
import ./timecode { Rate }

// Some frames of a reel, and the line of the list that needs them.
pub data Use { line: Size, span: Span }

// `repeated` has the frames that more than one line needs, without their handles. `unsure_lines`
// have timecodes that make no sense, so they may need footage that isn't in `ranges`.
pub type Reel {
  pub readonly key name: Text,
  pub readonly rate: Rate,
  pub readonly ranges: List<Span>,
  pub readonly frames: Int,
  pub readonly uses: List<Use>,
  pub readonly repeated: List<Span>,
  pub readonly unsure_lines: List<Size>,
}
  // Footage that's used twice counts once. spans.each_frame_counts_once says why this is enough.
  claim are_merged(@ranges) and @frames == @ranges.sum(range => range.end - range.start)

// The reels are in order of their names.
pub fn pull_list(cuts: [Cut], handles: Handles) -> List<Reel> {
  // A card that the film relies on is never missing from the list.
  claim every cut in cuts {
    cut.event.is_black() or any reel in result { reel.name == cut.event.reel }
  }

  // A reel's ranges have every frame that one of its cuts needs, and no others.
  claim every reel in result {
    every frame: Int {
      covers(reel.ranges, frame) == is_needed(cuts, reel.name, handles, frame)
    }
  }

  var reels = List<Reel>()
  for cut in cuts {
    if cut.event.is_black() or reels.any(reel => reel.name == cut.event.reel) { continue }
    reels.push(pull(cuts, cut.event.reel, cut.timing.source_rate, handles))
  }

  reels.sort_by(reel => reel.name[..])
  reels
}

spec fn is_needed(cuts: [Cut], reel: Str, handles: Handles, frame: Int) -> Bool {
  any cut in cuts {
    cut.event.reel == reel and covers(footage.needed(cut, handles), frame)
  }
}

fn pull(cuts: [Cut], name: Str, rate: Rate, handles: Handles) -> Reel {
  claim result.name == name
  claim every frame: Int {
    covers(result.ranges, frame) == is_needed(cuts, name, handles, frame)
  }

  var kept = List<Span>(), uses = List<Use>(), unsure_lines = List<Size>()
  for cut in cuts {
    if cut.event.reel != name { continue }
    line = cut.event.line
    kept.extend(footage.needed(cut, handles))
    uses.append(uses_of(cut))
    if is_unsure(cut) { unsure_lines.push(line) }
  }

  ranges = spans.merge(kept)
  repeated = spans.overlaps(uses.map(use => use.span))
  Reel { name, rate, ranges, frames: spans.total(ranges), uses, repeated, unsure_lines }
}

fn uses_of(cut: Cut) -> List<Use> {
  spans.merge(footage.needed(cut, 0)).map(span => Use { line: cut.event.line, span })
}

// At normal speed, the source's two labels are all that it takes to know the footage.
fn is_unsure(cut: Cut) -> Bool {
  cut.timing.source is none
    or (cut.event.speed is not none and cut.timing.flaws.any(flaw => flaw is not :mismatch(_)))
}

// The lines that need some of a range.
pub fn Reel.lines_using(self, range: Span) -> List<Size> {
  Set.of(@uses.filter(use => use.span.meets(range)).map(use => use.line)).keys()
}
