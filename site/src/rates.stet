// A list doesn't state its frame rate, but it gives it away. At the wrong rate some of its labels
// can't exist, and durations that ought to agree come out a few frames apart.
import ./edl { Edl }
import ./timecode { Rate }
import ./timing

// How badly a rate suits a list. `impossible` and `mismatched` count events, and no event is in
// both. `contradicts` is set if the list says that it's drop-frame and the rate isn't, or the
// reverse.
pub data Fit { key rate: Rate, impossible: Size, mismatched: Size, contradicts: Bool }

pub fn Fit.faults(self) -> Int { Int(@impossible) + @mismatched + Int(@contradicts) }

pub fn fit(list: Edl, rate: Rate) -> Fit {
  var impossible = 0, mismatched = 0
  for event in list.events {
    measured = timing.measure(event, rate)
    if measured.flaws.any(flaw => flaw is :bad_label(_, _, :frame_too_high | :skipped)) {
      impossible += 1
    } else if measured.has_mismatch() {
      mismatched += 1
    }
  }

  contradicts = list.mode is some(mode) and (mode == :drop) != rate.is_drop()
  Fit { rate, impossible, mismatched, contradicts }
}

// The rate to suggest in place of the current one. It has to clear at least half of the faults,
// since a list that's merely full of mistakes will look a little better at some rate by chance.
// Of those that fit equally well, it's the nearest.
pub fn suggest(current: Fit, fits: [Fit]) -> Fit? {
  claim (result is not none)
    == (current.faults() > 0 and fits.any(other => 2 * other.faults() <= current.faults()))
  claim if result is some(best) {
    fits.has(best) and fits.all(other => best.faults() <= other.faults())
  }

  // Taking the advice always helps, so it can never lead round in a circle.
  claim if result is some(best) { best.faults() < current.faults() }

  fewest = try fits.map(other => other.faults()).min()
  if current.faults() == 0 or 2 * fewest > current.faults() { return none }
  fits
    .filter(other => other.faults() == fewest)
    .min_by(other => (other.rate.per_second - current.rate.per_second).abs())
}

// The other rates that the list can't tell from this one.
pub fn rivals(chosen: Fit, fits: [Fit]) -> List<Rate> {
  fits
    .filter(other => other.rate != chosen.rate and other.faults() == chosen.faults())
    .map(other => other.rate)
}
