// Lays the events along the film, and runs each shot on under the transition that leaves it.
import ./event { Event }
import ./spans { Span }
import ./timecode { Rate }
import ./timing { Timing }
import ./tracks { Track }

// An event, measured at some rate. `tail` is how many frames of the film it keeps running for after
// its end, underneath a dissolve or a wipe to the next shot.
pub data Cut { event: Event, timing: Timing, tail: Int = 0 } where tail >= 0

pub fn Cut.shows(self, track: Track, frame: Int) -> Bool {
  @event.tracks.has(track) and @timing.record is some(span) and span.has(frame)
}

// Whether it needs footage from a file that has no name, and so could be any file.
pub fn Cut.lacks_a_name(self) -> Bool {
  is_empty = @timing.source is some(source)
    and source.start == source.end
    and @timing.record is some(record)
    and record.start == record.end
    and @tail == 0
  @event.is_plain_ax() and not is_empty
}

pub fn Cut.has_a_stray(self) -> Bool { not @event.stray_speeds.is_empty() }

pub fn Cut.main_track(self) -> Track { @event.tracks.first() else :picture }

pub fn place(events: [Event], rate: Rate) -> List<Cut> {
  claim are_placed(result, events, rate)
  claim have_tails(result, events)

  // No shot plays from a place that its row doesn't list.
  claim every cut in result { not timing.is_stray(cut.event, rate) }

  is_overnight = passes_midnight(events)
  var cuts = List<Cut>()
  for at, event in events {
    invariant cuts.size == at
      and every done, cut in cuts { cut.tail == 0 and is_placed(cut, events[done], events, rate) }

    played = timing.as_played(event, rate)
    var measured = timing.measure(played, rate)
    if is_overnight and event.record.start.label.hours < 12 and measured.record is some(span) {
      day = rate.per_day()
      measured.record = Span { start: span.start + day, end: span.end + day }
    }

    cuts.push(Cut { event: played, timing: measured })
  }

  add_tails(edit cuts, events)
  cuts
}

// There's a cut for each event, in the same order, with that event's own spans and flaws.
pub spec fn are_placed(cuts: [Cut], events: [Event], rate: Rate) -> Bool {
  cuts.size == events.size and every at, cut in cuts { is_placed(cut, events[at], events, rate) }
}

spec fn is_placed(cut: Cut, event: Event, events: [Event], rate: Rate) -> Bool {
  timing.is_as_played(cut.event, event, rate)
    and cut.timing.source_rate == timing.reel_rate(cut.event, rate)
    and cut.timing.source == timing.source_span(cut.event, rate)
    and cut.timing.record == film_span(cut.event, events, rate)
    and cut.timing.flaws == timing.measure(cut.event, rate).flaws
}

// Where an event is in the film. If the film passes midnight, the morning is the next day's.
pub spec fn film_span(event: Event, events: [Event], rate: Rate) -> Span? {
  span = try timing.record_span(event, rate)
  is_next_day = event.record.start.label.hours < 12
    and (any other in events { other.record.start.label.hours == 23 })
    and (any other in events { other.record.end.label.hours == 0 })
  if not is_next_day { return span }
  Span { start: span.start + rate.per_day(), end: span.end + rate.per_day() }
}

// A shot runs on for as long as the longest transition that leaves it, and for no other reason.
pub spec fn have_tails(cuts: [Cut], events: [Event]) -> Bool {
  have_tails_for(cuts, events, events.size)
}

spec fn have_tails_for(cuts: [Cut], events: [Event], done: Int) -> Bool {
  cuts.size == events.size and 0 <= done <= events.size and every shot, cut in cuts {
    (every at in 0..done {
      if leaves(events, at, shot) { cut.tail >= blend(events[at]) }
    })
      and (cut.tail == 0
        or any at in 0..done { leaves(events, at, shot) and cut.tail == blend(events[at]) })
  }
}

// On each track, an event leaves the nearest shot above it that ends where it starts. If there's
// none above, it leaves the first one below.
pub spec fn leaves(events: [Event], at: Int, shot: Int) -> Bool {
  0 <= at < events.size and 0 <= shot < events.size and any track in events[at].tracks {
    precedes(events[shot], events[at], track)
      and every rival in (if shot < at { shot + 1 } else { 0 })..max(shot, at) {
        not precedes(events[rival], events[at], track)
      }
  }
}

pub spec fn blend(event: Event) -> Int {
  if event.transition is :dissolve(frames) | :wipe(frames) { frames } else { 0 }
}

spec fn precedes(before: Event, after: Event, track: Track) -> Bool {
  before.line != after.line
    and before.tracks.has(track)
    and before.record.end.label == after.record.start.label
}

// A film that starts at 00:00:00:00 may have its leader just before, at the end of the day.
fn passes_midnight(events: [Event]) -> Bool {
  events.any(event => event.record.start.label.hours == 23)
    and events.any(event => event.record.end.label.hours == 0)
}

// The shot that a transition leaves is the latest one that ends where it starts, on the same track.
fn add_tails(edit cuts: List<Cut>, events: [Event]) {
  proved require cuts.size == events.size and every cut in cuts { cut.tail == 0 }
  claim cuts.size == events.size
  claim every at, cut in cuts { identical(cut, Cut { ..(old cuts)[at], tail: cut.tail }) }
  claim have_tails(cuts, events)

  for at, event in events {
    invariant have_tails_for(cuts, events, at)

    frames = event.transition.blended_frames()
    if frames == 0 { continue }
    spec before = cuts
    shots = outgoing_shots(events, at)
    for done, outgoing in shots {
      invariant cuts.size == before.size and every shot, cut in cuts {
        identical(cut, Cut {
          ..before[shot],
          tail: if shots[..done].has(shot) {
            max(before[shot].tail, frames)
          } else {
            before[shot].tail
          },
        })
      }

      cuts[outgoing].tail = max(cuts[outgoing].tail, frames)
    }
  }
}

fn outgoing_shots(events: [Event], at: Size) -> List<Size> {
  claim every shot: Size { result.has(shot) == leaves(events, at, shot) }

  incoming = events[at]
  incoming.tracks.filter_map(track => {
    events[..at].find_last_where(event => leads_into(event, incoming, track))
      else events.find_where(event => leads_into(event, incoming, track))
  })
}

pub fn leads_into(outgoing: Event, incoming: Event, track: Track) -> Bool {
  outgoing.line != incoming.line
    and outgoing.tracks.has(track)
    and outgoing.record.end.label == incoming.record.start.label
}

// From the film's first frame to its last, on any track. It's none if the film has no frames.
pub fn extent(cuts: [Cut]) -> Span? {
  claim is_extent(result, cuts)

  filled = cuts.filter_map(cut => cut.timing.record).filter(span => span.start < span.end)
  first = try filled.min_by(span => span.start)
  last = try filled.max_by(span => span.end)
  Span { start: first.start, end: last.end }
}

pub spec fn is_extent(film: Span?, cuts: [Cut]) -> Bool {
  (every cut in cuts {
    if cut.timing.record is some(span) and span.start < span.end {
      film is some(whole) and whole.start <= span.start and span.end <= whole.end
    }
  })
    and if film is some(whole) {
      (any cut in cuts {
        cut.timing.record is some(span) and whole.start == span.start < span.end
      })
        and any cut in cuts {
          cut.timing.record is some(span) and span.start < span.end == whole.end
        }
    }
}
