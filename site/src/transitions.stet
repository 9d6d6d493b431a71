// Judges each dissolve and wipe: whether it fits its row, and whether it's clear which shot it
// leaves.
import ./cuts { Cut, blend, leads_into }
import ./spans { Span }
import ./tracks { Track }

// Whether it's longer than its place in the film.
pub fn is_too_long(cut: Cut) -> Bool {
  cut.timing.record is some(span) and span.size() < cut.event.transition.blended_frames()
}

// A transition's own event names the shot that it leaves, in a row above with the same number. It's
// adrift if it doesn't start where any row of that event ends, on the same track.
pub fn is_adrift(cut: Cut, cuts: [Cut]) -> Bool {
  if cut.event.transition.blended_frames() == 0 or cut.event.number.is_empty() { return false }
  names_a_shot = cuts.any(other => {
    other.event.number == cut.event.number
      and other.event.line < cut.event.line
      and other.timing.record is not none
      and not other.event.is_black()
  })

  cut.timing.record is not none and names_a_shot and not cuts.any(other => {
    other.event.number == cut.event.number
      and cut.event.tracks.any(track => leads_into(other.event, cut.event, track))
  })
}

// Whether a transition has nothing to leave on one of its tracks, though that has had a shot.
pub fn follows_a_gap(cut: Cut, cuts: [Cut]) -> Bool {
  claim result == follows_a_gap_spec(cut, cuts)

  span = cut.timing.record else return false
  cut.event.transition.blended_frames() > 0 and cut.event.tracks.any(track => {
    not has_a_shot(cuts, track, shot => shot.start < span.start <= shot.end)
      and not cuts.any(other => leads_into(other.event, cut.event, track))
      and has_a_shot(cuts, track, shot => shot.start < span.start)
  })
}

pub spec fn follows_a_gap_spec(cut: Cut, cuts: [Cut]) -> Bool {
  any track in cut.event.tracks { not has_something_to_leave(cut, track, cuts) }
}

// If a shot starts before a transition does, some row reaches the transition's start.
pub spec fn has_something_to_leave(cut: Cut, track: Track, cuts: [Cut]) -> Bool {
  opaque
  span = cut.timing.record else return true
  has_had_a_shot = any other in cuts {
    other.event.tracks.has(track) and other.timing.record is some(shot) and shot.start < span.start
  }

  blend(cut.event) == 0 or not has_had_a_shot or any other in cuts {
    other.event.tracks.has(track)
      and ((other.timing.record is some(shot) and shot.start < span.start <= shot.end)
        or (other.event.line != cut.event.line
          and other.event.record.end.label == cut.event.record.start.label))
  }
}

fn has_a_shot(cuts: [Cut], track: Track, is_wanted: fn(Span) -> Bool) -> Bool {
  cuts.any(
    cut => cut.timing.record is some(shot) and is_wanted(shot) and cut.event.tracks.has(track)
  )
}

// The lines that leave it unclear which shot runs on under a transition. One that can't be placed
// may be either side of it, a transition that starts inside a shot doesn't say where that ends, and
// one that's adrift or follows a gap leaves no shot of its own.
pub fn unclear_lines(cuts: [Cut]) -> List<Size> {
  claim every line: Size {
    result.has(line) == any cut in cuts { cut.event.line == line and is_unclear_spec(cut, cuts) }
  }

  transitions = cuts.filter(cut => cut.event.transition.blended_frames() > 0)
  blended = tracks.in_order(transitions.flat_map(cut => cut.event.tracks))
  var lines = List<Size>()
  for cut in cuts {
    if is_unclear(cut, cuts, blended) { lines.push(cut.event.line) }
  }

  lines
}

fn is_unclear(cut: Cut, cuts: [Cut], blended: [Track]) -> Bool {
  proved require every track: Track {
    blended.has(track)
      == any other in cuts { blend(other.event) > 0 and other.event.tracks.has(track) }
  }

  claim result == is_unclear_spec(cut, cuts)

  if is_adrift(cut, cuts) or follows_a_gap(cut, cuts) { return true }
  frames = cut.event.transition.blended_frames()
  span = cut.timing.record
    else return (frames > 0 or not cut.event.is_black())
      and cut.event.tracks.any(track => blended.has(track))

  frames > 0 and cuts.any(other => {
    other.timing.record is some(shot)
      and shot.start < span.start < shot.end < span.start + frames
      and other.event.tracks.any(track => cut.event.tracks.has(track))
      and not other.event.is_black()
  })
}

pub spec fn is_unclear_spec(cut: Cut, cuts: [Cut]) -> Bool {
  is_adrift(cut, cuts) or follows_a_gap_spec(cut, cuts) or any other in cuts {
    (any track in cut.event.tracks { other.event.tracks.has(track) }) and match cut.timing.record {
      none => blend(other.event) > 0 and (blend(cut.event) > 0 or not cut.event.is_black())
      some(span) => not other.event.is_black()
        and other.timing.record is some(shot)
        and shot.start < span.start < shot.end < span.start + blend(cut.event)
    }
  }
}
