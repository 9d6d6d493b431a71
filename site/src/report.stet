// The whole check of a list at one rate, from its events to the verdict.
import ./cuts { Cut }
import ./edl { Edl }
import ./event { Event }
import ./findings { Finding }
import ./lanes { Lane, are_checked, check_all, shots_on }
import ./spans { Span, covers }
import ./timecode { Rate }
import ./timing
import ./tracks { Track }

pub type Report {
  pub readonly list: Edl,
  pub readonly rate: Rate,
  pub readonly placed: List<Cut>,
  pub readonly film: Span?,
  pub readonly lanes: List<Lane>,
  pub readonly found: List<Finding>,
  pub readonly problems: List<Finding>,
}
  claim cuts.are_placed(@placed, @list.events, @rate) and cuts.have_tails(@placed, @list.events)

pub fn check(list: Edl, rate: Rate) -> Report {
  spec placed = result.placed
  claim result.list == list and result.rate == rate
  claim cuts.is_extent(result.film, placed)
  claim if result.film is some(film) { are_checked(result.lanes, placed, film) }
  claim result.problems == result.found.filter(finding => finding.kind != :note)

  // "No problems" is the verdict on every faultless list, and on no other.
  claim result.problems.is_empty()
    == ((every line in list.lines { not findings.is_faulty(line, rate) })
      and (every cut in placed { cut.timing.flaws.is_empty() })
      and not findings.has_a_conflict(placed, rate)
      and not has_a_hole(placed, result.film)
      and not has_a_clash(placed))

  // Nobody is told that all is well when a row is unmeasured, or is even one frame out.
  claim if result.problems.is_empty() {
    every event in list.events {
      timing.is_measurable(event, rate)
        and (event.speed is not none or durations_agree(event, rate))
    }
  }

  // Nor when a label that's written as drop-frame is counted another way, which could hide a skip.
  claim if result.problems.is_empty() {
    every event in list.events {
      (rate.is_drop() or not event.record.is_marked_drop())
        and (timing.reel_rate(event, rate).is_drop()
          or not event.source.is_marked_drop()
          or event.is_black())
    }
  }

  // Nor when a dissolve or a wipe is still going as its row ends.
  claim if result.problems.is_empty() {
    every cut in placed {
      cut.timing.record is some(span) and cuts.blend(cut.event) <= span.end - span.start
    }
  }

  laid = cuts.place(list.events, rate)
  film = cuts.extent(laid)
  lanes = if film is some(whole) { check_all(laid, whole) } else { [] }
  found = findings.collect(list, laid, lanes, rate)
  problems = found.filter(finding => finding.is_problem())
  prove has_a_hole(laid, film) == any finding in found { finding.kind == :gap } by {
    holes_are_gaps(laid, film, lanes)
    gaps_are_found(lanes, found)
  }

  prove has_a_clash(laid) == any finding in found { finding.kind == :overlap } by {
    clashes_are_overlaps(laid, film, lanes)
    overlaps_are_found(lanes, found)
  }

  prove problems.is_empty() == every finding in found { finding.kind == :note }
  Report { list, rate, placed: laid, film, lanes, found, problems }
}

// The film has a picture, but not on some frame between its first and its last.
spec fn has_a_hole(placed: [Cut], film: Span?) -> Bool {
  opaque
  film is some(whole)
    and (any cut in placed { cut.event.tracks.has(:picture) })
    and any frame in whole.start..whole.end { shots_on(placed, :picture, frame) == 0 }
}

spec fn has_a_clash(placed: [Cut]) -> Bool {
  opaque
  any track: Track {
    any frame: Int { shots_on(placed, track, frame) >= 2 }
  }
}

spec fn durations_agree(event: Event, rate: Rate) -> Bool {
  timing.source_span(event, rate) is some(source)
    and timing.record_span(event, rate) is some(record)
    and source.end - source.start == record.end - record.start
}

proof fn holes_are_gaps(placed: [Cut], film: Span?, lanes: [Lane]) {
  require if film is some(whole) { are_checked(lanes, placed, whole) } else { lanes.is_empty() }

  claim has_a_hole(placed, film)
    == any lane in lanes { lane.track == :picture and lane.gaps.size > 0 }

  prove every lane in lanes {
    if lane.gaps.size > 0 { covers(lane.gaps, lane.gaps[0].start) }
  }
}

proof fn clashes_are_overlaps(placed: [Cut], film: Span?, lanes: [Lane]) {
  require cuts.is_extent(film, placed)
  require if film is some(whole) { are_checked(lanes, placed, whole) } else { lanes.is_empty() }

  claim has_a_clash(placed) == any lane in lanes { lane.overlaps.size > 0 }

  prove every lane in lanes {
    if lane.overlaps.size > 0 {
      covers(lane.overlaps, lane.overlaps[0].start)
        and shots_on(placed, lane.track, lane.overlaps[0].start) >= 2
    }
  }
}

proof fn gaps_are_found(lanes: [Lane], found: [Finding]) {
  require findings.has_gaps(found, lanes)
  claim if any lane in lanes { lane.track == :picture and lane.gaps.size > 0 } {
    any finding in found { finding.kind == :gap }
  }
}

proof fn overlaps_are_found(lanes: [Lane], found: [Finding]) {
  require findings.has_overlaps(found, lanes)
  claim if any lane in lanes { lane.overlaps.size > 0 } {
    any finding in found { finding.kind == :overlap }
  }
}
