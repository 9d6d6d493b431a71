// Works out which of a list's lines leave its pull list in doubt.
import ./cuts { Cut }
import ./disputes
import ./footage { Handles }
import ./reels { Reel }
import ./report { Report }
import ./semicolons
import ./timecode { Rate }
import ./timing
import ./transitions

// The lines that may need footage which isn't in the pull list.
pub fn uncounted_lines(report: Report, pulled: [Reel], handles: Handles) -> List<Size> {
  proved require reels.are_pulled(pulled, report.placed, handles)
  claim every number: Size { result.has(number) == is_uncounted(report, number) }

  unsure = pulled.flat_map(reel => reel.unsure_lines)
  prove every cut in report.placed { reels.is_unsure(cut) == is_unknown(cut, report.rate) }
  prove every number: Size {
    unsure.has(number) == any reel in pulled { reel.unsure_lines.has(number) }
  }

  prove every cut in report.placed {
    cut.event.is_black() or not is_unknown(cut, report.rate) or unsure.has(cut.event.line)
  }

  doubts = report.list.unreadable_lines()
    + unsure
    + transitions.unclear_lines(report.placed)
    + disputes.disputed_lines(report.placed)
    + lines_with_strays(report.placed)
  in_order(doubts)
}

// The lines of the rows that have a speed change which isn't applied.
fn lines_with_strays(placed: [Cut]) -> List<Size> {
  claim every line: Size {
    result.has(line) == any cut in placed { cut.event.line == line and cut.has_a_stray() }
  }

  placed.filter(cut => cut.has_a_stray()).map(cut => cut.event.line)
}

fn in_order(lines: [Size]) -> List<Size> {
  claim every number: Size { result.has(number) == lines.has(number) }

  Set.of(lines).keys().sorted()
}

pub spec fn is_uncounted(report: Report, number: Size) -> Bool {
  (any line in report.list.lines { line.number == number and line.meaning is :unreadable(_) })
    or any cut in report.placed {
      cut.event.line == number
        and ((not cut.event.is_black() and is_unknown(cut, report.rate))
          or transitions.is_unclear_spec(cut, report.placed)
          or disputes.is_disputed(cut.event.reel, report.placed)
          or cut.has_a_stray())
    }
}

// A speed change's footage depends on its length in the film, and on where it starts from.
spec fn is_unknown(cut: Cut, rate: Rate) -> Bool {
  event = cut.event
  if cut.lacks_a_name() { return true }
  if event.speed is not none { return not timing.is_measurable(event, rate) }
  source = timing.source_span(event, rate) else return true
  timing.record_span(event, rate) is some(record)
    and source.end - source.start < record.end - record.start
}

// The lines that are marked as drop-frame at a rate that has none.
pub fn miscounted_lines(report: Report) -> List<Size> {
  if not report.rate.lacks_drop_frame() { return [] }
  headings = report.list.lines.filter(line => line.says_drop_frame())
  rows = report.placed.filter(cut => semicolons.are_in(cut.event))
  (headings.map(line => line.number) + rows.map(cut => cut.event.line)).sorted()
}

// An FCM line says drop-frame, or there's a semicolon in a row or in the speed change that it
// plays.
pub spec fn has_a_drop_mark(report: Report) -> Bool {
  (any line in report.list.lines {
    line.meaning == :record_mode(:drop) or line.meaning == :source_mode(:drop)
  })
    or any cut in report.placed {
      cut.event.source.start.word.text.has(';')
        or cut.event.source.end.word.text.has(';')
        or cut.event.record.start.word.text.has(';')
        or cut.event.record.end.word.text.has(';')
        or (cut.event.speed is some(speed) and speed.entry.word.text.has(';'))
    }
}
