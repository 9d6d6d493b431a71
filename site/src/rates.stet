// A list doesn't state its frame rate, but it gives it away. At the wrong rate some of its labels
// can't exist, and durations that ought to agree come out a few frames apart.
import ./edl { Edl }
import ./event { Event, Stamp }
import ./timecode { Rate }
import ./timing

// How badly a rate suits a list. `impossible` and `mismatched` count events, and no event is in
// both. `contradicts` is set if the list says that it's drop-frame and the rate isn't, or the
// reverse. If only some reels are drop-frame, `on_drop_reels` counts their events against a rate
// that has none.
pub data Fit {
  key rate: Rate,
  impossible: Size,
  mismatched: Size,
  contradicts: Bool,
  on_drop_reels: Size = 0,
}

pub fn Fit.faults(self) -> Int {
  Int(@impossible) + @mismatched + Int(@contradicts) + @on_drop_reels
}

// Whether the list says something about drop-frame that the rate can't do.
fn Fit.disagrees(self) -> Bool { @contradicts or @on_drop_reels > 0 }

pub fn fit(list: Edl, rate: Rate) -> Fit {
  claim result.rate == rate
  claim result.impossible == list.events.count(event => is_impossible(event, rate))
  claim result.mismatched == list.events.count(event => is_mismatched(event, rate))
  claim result.contradicts == (list.mode == if rate.skipped > 0 { :non_drop } else { :drop })
  claim result.on_drop_reels
    == if rate.per_second is 24 | 25 | 48 | 50 and list.mode != :drop {
      list.events.count(event => event.source_mode == :drop)
    } else {
      0
    }

  // A rate never fits if it would count a drop-frame reel as non-drop.
  claim result.faults() > 0 or every event in list.events {
    event.source_mode != :drop or timing.reel_rate(event, rate).is_drop()
  }

  var impossible = 0, mismatched = 0
  for at, event in list.events {
    invariant impossible == list.events[..at].count(done => is_impossible(done, rate))
    invariant mismatched == list.events[..at].count(done => is_mismatched(done, rate))

    measured = timing.measure(timing.as_played(event, rate), rate)
    if measured.flaws.any(flaw => flaw is :bad_label(_, _, :frame_too_high | :skipped)) {
      impossible += 1
    } else if measured.has_mismatch() {
      mismatched += 1
    }
  }

  contradicts = list.mode is some(mode) and (mode == :drop) != rate.is_drop()
  on_drop_reels = if rate.lacks_drop_frame() and not contradicts {
    list.events.count(event => event.source_mode == :drop)
  } else {
    0
  }

  Fit { rate, impossible, mismatched, contradicts, on_drop_reels }
}

// The event has a label that this rate rules out. One such as 25:00:00:00 is wrong at any rate.
spec fn is_impossible(event: Event, rate: Rate) -> Bool {
  counted = timing.reel_rate(event, rate)
  rules_out(counted, event.source.start)
    or rules_out(counted, event.source.end)
    or rules_out(rate, event.record.start)
    or rules_out(rate, event.record.end)
    or (event.speed is some(speed) and rules_out(counted, speed.entry))
}

spec fn is_mismatched(event: Event, rate: Rate) -> Bool {
  not is_impossible(event, rate)
    and timing.measure(timing.as_played(event, rate), rate).has_mismatch()
}

spec fn rules_out(rate: Rate, stamp: Stamp) -> Bool {
  stamp.label.fault(rate) is some(:frame_too_high | :skipped)
}

// The rate to suggest in place of the current one. It has to clear at least half of the faults,
// since a list that's merely full of mistakes will look a little better at some rate by chance.
// Of those that fit equally well, it's the nearest that's counted as the list says.
pub fn suggest(current: Fit, fits: [Fit]) -> Fit? {
  claim (result is not none)
    == (current.faults() > 0 and fits.any(other => 2 * other.faults() <= current.faults()))
  claim if result is some(best) {
    fits.has(best) and fits.all(other => best.faults() <= other.faults())
  }

  // It only goes against what the list says if that's really a better fit.
  claim if result is some(best) and best.disagrees() {
    fits.all(other => other.disagrees() or best.faults() < other.faults())
  }

  // Taking the advice always helps, so it can never lead round in a circle.
  claim if result is some(best) { best.faults() < current.faults() }

  fewest = try fits.map(other => other.faults()).min()
  if current.faults() == 0 or 2 * fewest > current.faults() { return none }
  fits
    .filter(other => other.faults() == fewest)
    .min_by(other => (other.disagrees(), (other.rate.per_second - current.rate.per_second).abs()))
}

// The other rates that the list can't tell from this one.
pub fn rivals(chosen: Fit, fits: [Fit]) -> List<Rate> {
  fits
    .filter(other => other.rate != chosen.rate and other.faults() == chosen.faults())
    .filter(other => other.on_drop_reels <= chosen.on_drop_reels)
    .map(other => other.rate)
}
