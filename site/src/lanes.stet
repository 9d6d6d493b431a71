// Checks that each track has exactly one shot on every frame.
import ./cuts { Cut }
import ./spans { Span, are_merged, covers }
import ./tracks { Track }

pub data Lane { track: Track, gaps: List<Span>, overlaps: List<Span> }

// The tracks that the cuts use, from top to bottom.
pub fn check_all(cuts: [Cut], film: Span) -> List<Lane> {
  claim are_checked(result, cuts, film)
  claim every later in 0..result.size {
    every earlier in 0..later { result[earlier].track != result[later].track }
  }

  tracks.in_order(cuts.flat_map(cut => cut.event.tracks)).map(track => check(cuts, track, film))
}

// Every track that's in use has a lane, no other has, and each lane's gaps and overlaps are exact.
pub spec fn are_checked(lanes: [Lane], cuts: [Cut], film: Span) -> Bool {
  (every cut in cuts {
    every track in cut.event.tracks {
      any lane in lanes { lane.track == track }
    }
  })
    and every lane in lanes {
      (any cut in cuts { cut.event.tracks.has(lane.track) }) and is_exact(lane, cuts, film)
    }
}

spec fn is_exact(lane: Lane, cuts: [Cut], film: Span) -> Bool {
  are_merged(lane.gaps)
    and are_merged(lane.overlaps)
    and (every frame: Int {
      covers(lane.gaps, frame)
        == (film.start <= frame < film.end and shots_on(cuts, lane.track, frame) == 0)
    })
    and every frame: Int {
      covers(lane.overlaps, frame) == (shots_on(cuts, lane.track, frame) >= 2)
    }
}

pub spec fn shots_on(cuts: [Cut], track: Track, frame: Int) -> Int {
  cuts.count(
    cut => cut.event.tracks.has(track)
      and cut.timing.record is some(span)
      and span.start <= frame < span.end
  )
}

fn check(cuts: [Cut], track: Track, film: Span) -> Lane {
  claim result.track == track and is_exact(result, cuts, film)

  var filled = List<Span>()
  for at, cut in cuts {
    invariant every frame: Int {
      filled.count(span => span.start <= frame < span.end) == shots_on(cuts[..at], track, frame)
    }

    if cut.event.tracks.has(track) and cut.timing.record is some(span) { filled.push(span) }
  }

  Lane { track, gaps: spans.gaps(filled, film), overlaps: spans.overlaps(filled) }
}
