// Lays the events along the film.
import ./event { Event }
import ./spans { Span }
import ./timecode { Rate }
import ./timing { Timing }
import ./tracks { Track }

// An event, measured at some rate. `tail` is how many frames of the film it keeps running for after
// its end, underneath a dissolve or a wipe to the next shot.
pub data Cut { event: Event, timing: Timing, tail: Int = 0 } where tail >= 0

pub fn Cut.shows(self, track: Track, frame: Int) -> Bool {
  @event.tracks.has(track) and @timing.record is some(span) and span.has(frame)
}

pub fn Cut.main_track(self) -> Track { @event.tracks.first() else :picture }

// There's a cut for each event, in the same order.
pub fn place(events: [Event], rate: Rate) -> List<Cut> {
  var cuts = events.map(event => Cut { event, timing: timing.measure(event, rate) })
  if passes_midnight(events) {
    for edit cut in cuts {
      if cut.event.record.start.label.hours < 12 and cut.timing.record is some(span) {
        day = rate.per_day()
        cut.timing.record = Span { start: span.start + day, end: span.end + day }
      }
    }
  }

  add_tails(edit cuts)
  cuts
}

// A film that starts at 00:00:00:00 may have its leader just before, at the end of the day.
fn passes_midnight(events: [Event]) -> Bool {
  events.any(event => event.record.start.label.hours == 23)
    and events.any(event => event.record.end.label.hours == 0)
}

// The shot that a transition leaves is the latest one that ends where it starts, on the same track.
fn add_tails(edit cuts: List<Cut>) {
  for at in 0..cuts.size {
    frames = cuts[at].event.transition.blended_frames()
    if frames == 0 { continue }
    for outgoing in outgoing_shots(cuts, at) {
      cuts[outgoing].tail = max(cuts[outgoing].tail, frames)
    }
  }
}

fn outgoing_shots(cuts: [Cut], at: Size) -> List<Size> {
  incoming = cuts[at].event
  incoming.tracks.filter_map(track => {
    cuts[..at].find_last_where(cut => leads_into(cut.event, incoming, track))
      else cuts.find_where(cut => leads_into(cut.event, incoming, track))
  })
}

fn leads_into(outgoing: Event, incoming: Event, track: Track) -> Bool {
  outgoing.line != incoming.line
    and outgoing.tracks.has(track)
    and outgoing.record.end.label == incoming.record.start.label
}

// From the film's first frame to its last, on any track. It's none if the film has no frames.
pub fn extent(cuts: [Cut]) -> Span? {
  claim every cut in cuts {
    if cut.timing.record is some(span) and span.start < span.end {
      result is some(whole) and whole.start <= span.start and span.end <= whole.end
    }
  }

  filled = cuts.filter_map(cut => cut.timing.record).filter(span => span.start < span.end)
  first = try filled.min_by(span => span.start)
  last = try filled.max_by(span => span.end)
  Span { start: first.start, end: last.end }
}
