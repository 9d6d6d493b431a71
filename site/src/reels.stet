// The pull list: the footage that has to be kept from each reel.
import ./cuts { Cut }
import ./footage { Handles }
import ./spans { Span, are_merged, covers }
import ./timecode { Rate }

// Some frames of a reel, and the line of the list that needs them.
pub data Use { line: Size, span: Span }

// `repeated` has the frames that more than one line needs, without their handles. `unsure_lines`
// are those whose footage can't be worked out, so they may need more than `ranges`.
pub type Reel {
  pub readonly key name: Text,
  pub readonly rate: Rate,
  pub readonly ranges: List<Span>,
  pub readonly frames: Int,
  pub readonly uses: List<Use>,
  pub readonly repeated: List<Span>,
  pub readonly unsure_lines: List<Size>,
}
  // Footage that's used twice counts once. spans.each_frame_counts_once says why this is enough.
  claim are_merged(@ranges) and @frames == @ranges.sum(range => range.end - range.start)

// The reels are in order of their names.
pub fn pull_list(cuts: [Cut], handles: Handles) -> List<Reel> {
  claim are_pulled(result, cuts, handles)

  var reels = List<Reel>()
  for at, cut in cuts {
    invariant every done in cuts[..at] {
      done.event.is_black() or any reel in reels { reel.name == done.event.reel }
    }

    if cut.event.is_black() or reels.any(reel => reel.name == cut.event.reel) { continue }
    reels.push(pull(cuts, cut.event.reel, cut.timing.source_rate, handles))
  }

  reels.sort_by(reel => reel.name[..])
  reels
}

pub spec fn are_pulled(reels: [Reel], cuts: [Cut], handles: Handles) -> Bool {
  // A card that the film relies on is never missing from the list.
  has_every_card = every cut in cuts {
    cut.event.is_black() or any reel in reels { reel.name == cut.event.reel }
  }

  // Each reel is a card that the film uses, is never black, and is counted as its rows are.
  has_only_cards = every reel in reels {
    any cut in cuts {
      cut.event.reel == reel.name
        and not cut.event.is_black()
        and cut.timing.source_rate == reel.rate
    }
  }

  has_none_twice = every later in 0..reels.size {
    every earlier in 0..later { reels[earlier].name != reels[later].name }
  }

  has_every_card
    and has_only_cards
    and has_none_twice
    and every reel in reels { is_exact(reel, cuts, handles) }
}

// A reel's ranges have every frame that one of its cuts needs, and no others. It's unsure of just
// those lines whose footage can't be worked out.
spec fn is_exact(reel: Reel, cuts: [Cut], handles: Handles) -> Bool {
  (every frame: Int {
    covers(reel.ranges, frame) == any cut in cuts {
      cut.event.reel == reel.name and footage.needs(cut, handles, frame)
    }
  })
    and every line: Size {
      reel.unsure_lines.has(line) == any cut in cuts {
        cut.event.reel == reel.name and cut.event.line == line and is_unsure(cut)
      }
    }
}

fn pull(cuts: [Cut], name: Str, rate: Rate, handles: Handles) -> Reel {
  claim result.name == name and result.rate == rate and is_exact(result, cuts, handles)

  var kept = List<Span>(), uses = List<Use>(), unsure_lines = List<Size>()
  for cut in cuts {
    if cut.event.reel != name { continue }
    line = cut.event.line
    kept.extend(footage.needed(cut, handles))
    uses.append(uses_of(cut))
    if is_unsure(cut) { unsure_lines.push(line) }
  }

  ranges = spans.merge(kept)
  repeated = spans.overlaps(uses.map(use => use.span))
  Reel { name, rate, ranges, frames: spans.total(ranges), uses, repeated, unsure_lines }
}

fn uses_of(cut: Cut) -> List<Use> {
  spans.merge(footage.needed(cut, 0)).map(span => Use { line: cut.event.line, span })
}

// At normal speed, the source's two labels give the footage, unless it's too short for its place in
// the film. Then there's no telling which end is wrong.
pub fn is_unsure(cut: Cut) -> Bool {
  if cut.lacks_a_name() { return true }
  source = cut.timing.source else return true
  if cut.event.speed is none {
    cut.timing.record is some(record) and source.size() < record.size()
  } else {
    cut.timing.flaws.any(flaw => flaw is not :mismatch(_))
  }
}

// One of a reel's ranges, with the lines that need some of it and the parts that are used again.
pub data Piece { range: Span, lines: List<Size> = [], repeated: List<Span> = [] }

// A reel may have thousands of ranges, so each span is looked up and not tried against them all.
pub fn Reel.pieces(self) -> List<Piece> {
  var found = @ranges.map(range => Piece { range })
  for use in @uses {
    edit lines = found[@range_with(use.span)].lines
    if lines.last() != use.line { lines.push(use.line) }
  }

  for span in @repeated { found[@range_with(span)].repeated.push(span) }
  found
}

// The position of the range that has these frames.
fn Reel.range_with(self, span: Span) -> Size {
  @ranges.partition_point(range => range.end <= span.start)
}
