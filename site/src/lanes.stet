// Checks that each track has exactly one shot on every frame.
import ./cuts { Cut }
import ./spans { Span, covers }
import ./tracks { Track }

pub data Lane { track: Track, gaps: List<Span>, overlaps: List<Span> }

// The tracks that the cuts use, from top to bottom.
pub fn check_all(cuts: [Cut], film: Span) -> List<Lane> {
  tracks.in_order(cuts.flat_map(cut => cut.event.tracks)).map(track => check(cuts, track, film))
}

fn check(cuts: [Cut], track: Track, film: Span) -> Lane {
  claim every frame: Int {
    covers(result.gaps, frame) == (film.has(frame) and not cuts.any(cut => cut.shows(track, frame)))
  }

  claim every frame: Int {
    covers(result.overlaps, frame) == (cuts.count(cut => cut.shows(track, frame)) >= 2)
  }

  var filled = List<Span>()
  for at, cut in cuts {
    invariant every frame: Int {
      filled.count(span => span.start <= frame < span.end)
        == cuts[..at].count(done => done.shows(track, frame))
    }

    if cut.event.tracks.has(track) and cut.timing.record is some(span) { filled.push(span) }
  }

  Lane { track, gaps: spans.gaps(filled, film), overlaps: spans.overlaps(filled) }
}
