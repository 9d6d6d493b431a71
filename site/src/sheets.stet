// A sheet is a pull list, with all that has to be said wherever it's shown or sent.
import ./doubts
import ./event { Event }
import ./footage { Handles }
import ./phrases
import ./reels { Reel }
import ./report { Report }
import ./spans { covers }
import ./timecode { Rate }
import ./timing
import ./transitions

// `uncounted` and `miscounted` have the lines that are in doubt. Every sheet begins with `prepare`,
// so there's no way to have one without them.
pub type Sheet {
  pub readonly title: Text,
  pub readonly rate: Rate,
  pub readonly handles: Handles,
  pub readonly pulled: List<Reel>,
  pub readonly uncounted: List<Size>,
  pub readonly miscounted: List<Size>,
  pub readonly likely_rate: Rate?,
  pub readonly has_named_files: Bool,
  pub readonly is_picture_only: Bool = false,
}

pub fn prepare(report: Report, title: Str, handles: Handles, likely_rate: Rate?) -> Sheet {
  claim result.rate == report.rate
    and result.handles == handles
    and result.likely_rate == likely_rate
    and not result.is_picture_only
  claim result.has_named_files == any event in report.list.events { event.is_named_file() }
  claim reels.are_pulled(result.pulled, report.placed, handles)
  claim every number: Size {
    result.uncounted.has(number) == doubts.is_uncounted(report, number)
  }

  // Nothing that's marked as drop-frame is counted at a rate without it, unless the sheet says so.
  claim result.miscounted.is_empty()
    == not (report.rate.per_second is 24 | 25 | 48 | 50 and doubts.has_a_drop_mark(report))

  // No card goes back too soon: each row's frames are all there, or the sheet names its line.
  claim every event in report.list.events {
    event.is_black()
      or result.uncounted.has(event.line)
      or is_kept(event, report.rate, result.pulled)
  }

  // Nor does one come back with too few frames to fill its place in the film.
  claim every event in report.list.events {
    event.is_black()
      or result.uncounted.has(event.line)
      or is_filled(event, report.rate, result.pulled)
  }

  // Nor does the film rely on a frame of a file that the sheet can't name.
  claim every cut in report.placed {
    cut.event.reel.upper_ascii() != "AX"
      or result.uncounted.has(cut.event.line)
      or every frame: Int { not footage.needs(cut, handles, frame) }
  }

  // Nor does a transition come up from nothing, once its track has had a shot.
  claim every cut in report.placed {
    result.uncounted.has(cut.event.line) or every track in cut.event.tracks {
      transitions.has_something_to_leave(cut, track, report.placed)
    }
  }

  pulled = reels.pull_list(report.placed, handles)
  uncounted = doubts.uncounted_lines(report, pulled, handles)
  prove every at, event in report.list.events {
    event.is_black() or uncounted.has(event.line) or is_kept(event, report.rate, pulled)
  } by {
    footage.listed_frames_are_needed(report.placed[at], handles)
  }

  has_named_files = report.list.events.any(event => event.is_named_file())
  Sheet {
    title,
    rate: report.rate,
    handles,
    pulled,
    uncounted,
    miscounted: doubts.miscounted_lines(report),
    likely_rate,
    has_named_files,
  }
}

// The same sheet without the rows that have only sound. Its warnings are still the whole list's.
pub fn Sheet.picture_only(self, report: Report) -> Sheet {
  spec placed = report.placed
  claim identical(result, Sheet { ..self, pulled: result.pulled, is_picture_only: true })
  claim reels.are_pulled(
    result.pulled,
    placed.filter(cut => not is_only_sound(cut.event)),
    @handles,
  )

  // The colorist never lacks a frame that the picture needs.
  claim every cut in placed {
    cut.event.is_black() or is_only_sound(cut.event) or any reel in result.pulled {
      reel.name == cut.event.reel and every frame: Int {
        if footage.needs(cut, @handles, frame) { covers(reel.ranges, frame) }
      }
    }
  }

  // Nor is a frame sent just for its sound.
  claim every reel in result.pulled {
    every frame: Int {
      not covers(reel.ranges, frame) or any cut in placed {
        cut.event.reel == reel.name
          and not is_only_sound(cut.event)
          and footage.needs(cut, @handles, frame)
      }
    }
  }

  shots = report.placed.filter(cut => cut.event.has_picture())
  Sheet { ..self, pulled: reels.pull_list(shots, @handles), is_picture_only: true }
}

spec fn is_only_sound(event: Event) -> Bool {
  event.tracks.size > 0 and every track in event.tracks { track is :sound(_) }
}

spec fn is_kept(event: Event, rate: Rate, pulled: [Reel]) -> Bool {
  day = timing.reel_rate(event, rate).per_day()
  timing.source_span(event, rate) is some(source) and any reel in pulled {
    reel.name == event.reel
      and every frame in source.start..source.end { covers(reel.ranges, frame % day) }
  }
}

// At normal speed, each frame of the film takes the next frame of the source.
spec fn is_filled(event: Event, rate: Rate, pulled: [Reel]) -> Bool {
  if event.speed is not none { return true }
  record = timing.record_span(event, rate) else return true
  day = timing.reel_rate(event, rate).per_day()
  timing.source_span(event, rate) is some(source) and any reel in pulled {
    reel.name == event.reel
      and every frame in source.start..source.start + record.end - record.start {
        covers(reel.ranges, frame % day)
      }
  }
}

pub fn Sheet.total(self) -> Text {
  spec count = @pulled.sum(reel => reel.frames)
  spec figure = decimal_with_commas(count) + if count == 1 { " frame" } else { " frames" }
  claim result == if @uncounted.is_empty() { figure } else { "At least " + figure }

  @count(@pulled.sum(reel => reel.frames))
}

// Any sum of an incomplete list's frames may be too low.
pub fn Sheet.count(self, frames: Int) -> Text {
  caveat = if @uncounted.is_empty() { "" } else { "At least " }
  "{caveat}{phrases.frames(frames)}"
}
