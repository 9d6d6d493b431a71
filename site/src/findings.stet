// Puts everything that's wrong with a list into words.
import ./cuts { Cut }
import ./disputes { Dispute }
import ./edl { Edl, Line }
import ./event { Speed, Stamp, Unreadable }
import ./lanes { Lane }
import ./phrases { frames }
import ./semicolons { Semicolon }
import ./spans { Span }
import ./timecode { Fault, Rate }
import ./timing { Flaw }
import ./tracks { Track }
import ./transitions
import ./words { Word }

// A note is worth knowing about, but doesn't count as a problem.
pub type Kind = unreadable | bad_timecode | mismatch | gap | overlap | conflict | note

// `lines` are in order. `word` is the culprit on the first of them, and `place` and `track` are
// where in the film the finding is.
pub data Finding {
  kind: Kind,
  title: Text,
  detail: Text,
  lines: List<Size>,
  word: Word? = none,
  place: Span? = none,
  track: Track = :picture,
}

pub fn Finding.is_problem(self) -> Bool { @kind != :note }

pub fn Finding.is_at(self, track: Track, frame: Int) -> Bool {
  @track == track and @place is some(place) and place.has(frame)
}

// Problems come before notes, and each are in the order of the list.
pub fn collect(list: Edl, placed: [Cut], lanes: [Lane], rate: Rate) -> List<Finding> {
  // Whatever is wrong gets a finding of its own kind, which says where it is.
  claim has_lines(result, list, rate) and has_flaws(result, placed)
  claim has_gaps(result, lanes) and has_overlaps(result, lanes)
  claim if has_a_conflict(placed, rate) {
    any finding in result { finding.kind == :conflict }
  }

  // Anything else is only a note.
  claim every finding in result {
    finding.kind == :note
      or (any line in list.lines { is_faulty(line, rate) and is_about_line(finding, line) })
      or is_a_flaw(finding, placed)
      or is_a_gap(finding, lanes)
      or is_an_overlap(finding, lanes)
      or (finding.kind == :conflict and has_a_conflict(placed, rate))
  }

  found = list.lines.filter_map(line => about_line(line, rate))
    + about_flaws(placed, rate)
    + about_conflicts(placed, rate)
    + about_gaps(list, placed, lanes, rate)
    + about_overlaps(placed, lanes, rate)

  // These keep the proof quick, by taking the joining apart from the sorting.
  prove has_lines(found, list, rate)
  prove has_flaws(found, placed)
  found.sorted_by(finding => (not finding.is_problem(), finding.lines.first() else 0))
}

fn about_flaws(placed: [Cut], rate: Rate) -> List<Finding> {
  claim has_flaws(result, placed) and every finding in result { is_a_flaw(finding, placed) }

  var found = List<Finding>()
  for cut in placed {
    for flaw in cut.timing.flaws { found.push(about_flaw(cut, flaw, rate)) }
  }

  found
}

fn about_conflicts(placed: [Cut], rate: Rate) -> List<Finding> {
  claim result.is_empty() == not has_a_conflict(placed, rate)
  claim every finding in result { finding.kind == :conflict }
  claim result.is_empty() or any finding in result { finding.kind == :conflict }

  var found = placed.filter_map(cut => about_transition(cut, placed))
  unnamed = placed.filter(cut => cut.lacks_a_name()).map(cut => cut.event.line)
  if not unnamed.is_empty() { found.push(about_unnamed(unnamed)) }
  found.append(disputes.by_reel(placed).map(about_dispute))
  found.append(placed.flat_map(cut => cut.event.stray_speeds.map(speed => about_stray(cut, speed))))

  if semicolons.first_miscounted(placed, rate) is some((cut, semicolon)) {
    found.push(about_semicolon(cut, semicolon, rate))
  }

  found
}

fn about_gaps(list: Edl, placed: [Cut], lanes: [Lane], rate: Rate) -> List<Finding> {
  claim has_gaps(result, lanes)
  claim every finding in result { finding.kind == :note or is_a_gap(finding, lanes) }

  left_out = unplaced_lines(list, placed)
  by_span(lanes, lane => if lane.track == :key { [] } else { lane.gaps })
    .map((span, on) => about_gap(span, on, placed, left_out, rate))
}

fn about_overlaps(placed: [Cut], lanes: [Lane], rate: Rate) -> List<Finding> {
  claim has_overlaps(result, lanes) and every finding in result { is_an_overlap(finding, lanes) }

  by_span(lanes, lane => lane.overlaps).map((span, on) => about_overlap(span, on, placed, rate))
}

pub spec fn has_lines(found: [Finding], list: Edl, rate: Rate) -> Bool {
  every line in list.lines {
    if is_faulty(line, rate) {
      any finding in found { is_about_line(finding, line) }
    }
  }
}

pub spec fn has_flaws(found: [Finding], placed: [Cut]) -> Bool {
  every cut in placed {
    every flaw in cut.timing.flaws {
      any finding in found { is_about_flaw(finding, cut, flaw) }
    }
  }
}

pub spec fn has_gaps(found: [Finding], lanes: [Lane]) -> Bool {
  every lane in lanes {
    lane.track != :picture or every gap in lane.gaps {
      any finding in found { finding.kind == :gap and finding.place == gap }
    }
  }
}

pub spec fn has_overlaps(found: [Finding], lanes: [Lane]) -> Bool {
  every lane in lanes {
    every overlap in lane.overlaps {
      any finding in found { finding.kind == :overlap and finding.place == overlap }
    }
  }
}

// A row whose timecodes make sense disagrees with another line or with the way that it's counted,
// is too short for its transition, or doesn't say which file it's from.
pub spec fn has_a_conflict(placed: [Cut], rate: Rate) -> Bool {
  opaque
  any cut in placed {
    transitions.is_adrift(cut, placed)
      or transitions.follows_a_gap_spec(cut, placed)
      or transitions.is_too_long(cut)
      or semicolons.is_miscounted(cut, rate)
      or cut.lacks_a_name()
      or cut.has_a_stray()
      or disputes.is_disputed(cut.event.reel, placed)
  }
}

spec fn is_a_flaw(finding: Finding, placed: [Cut]) -> Bool {
  any cut in placed {
    any flaw in cut.timing.flaws { is_about_flaw(finding, cut, flaw) }
  }
}

spec fn is_a_gap(finding: Finding, lanes: [Lane]) -> Bool {
  finding.kind == :gap
    and finding.place is some(gap)
    and any lane in lanes { lane.track == :picture and lane.gaps.has(gap) }
}

spec fn is_an_overlap(finding: Finding, lanes: [Lane]) -> Bool {
  finding.kind == :overlap
    and finding.place is some(overlap)
    and any lane in lanes { lane.overlaps.has(overlap) }
}

// The line can't be read, starts a second list, or disagrees with the rate about drop-frame.
pub spec fn is_faulty(line: Line, rate: Rate) -> Bool {
  line.meaning is :unreadable(_) | :another_title
    or line.meaning == :record_mode(if rate.skipped > 0 { :non_drop } else { :drop })
    or (line.meaning == :source_mode(:drop) and rate.per_second is 24 | 25 | 48 | 50)
}

spec fn is_about_line(finding: Finding, line: Line) -> Bool {
  finding.lines == [line.number]
    and finding.kind == if line.meaning is :unreadable(_) { :unreadable } else { :conflict }
}

spec fn is_about_flaw(finding: Finding, cut: Cut, flaw: Flaw) -> Bool {
  finding.lines == [cut.event.line]
    and finding.kind == if flaw is :mismatch(_) { :mismatch } else { :bad_timecode }
}

fn about_line(line: Line, rate: Rate) -> Finding? {
  (kind, title, detail): (Kind, Text, Text) = match line.meaning {
    :unreadable(why) => (:unreadable, "Can't read this row", why_unreadable(why))
    :unknown =>
      (:note, "Line ignored", "It isn't an event, or a kind of note that this page knows.")
    :another_title => (:conflict, "A second title", "Two lists may have been pasted together.")
    :record_mode(mode) if (mode == :drop) != rate.is_drop() => (
      :conflict,
      "The list says that it's {if mode == :drop { "drop-frame" } else { "non-drop" }}",
      "It's being counted at {rate.title}.",
    )
    :source_mode(:drop) if rate.lacks_drop_frame() => (
      :conflict,
      "The list says that the reels below are drop-frame",
      "They're being counted at {rate.title}, which has no drop-frame.",
    )
    else => return none
  }

  word = if line.meaning is :unreadable(:bad_timecode(culprit)) { some(culprit) } else { none }
  Finding { kind, title, detail, lines: [line.number], word }
}

pub fn why_unreadable(why: Unreadable) -> Text {
  match why {
    :timecode_count(count) => "An event has four timecodes, and this has {count}."
    :bad_timecode(word) => "“{word.text}” isn't a timecode such as 01:00:10:12."
    :no_reel => "There's no reel before the timecodes."
    :hash_mark(text) =>
      "“{text}” looks like a comment. Take off the # to count it, or put * first to leave it out."
    :bad_columns(text) => "“{text}” isn't a track and a transition, such as V C or AA D 024."
    :bad_speed =>
      "A speed change needs a reel, a speed and a timecode, as in M2 A001 048.0 10:00:00:00."
    :speed_without_event => "This speed change isn't below an event from its reel."
  }
}

fn about_flaw(cut: Cut, flaw: Flaw, rate: Rate) -> Finding {
  (lines, place): (List<Size>, Span?) = ([cut.event.line], cut.timing.record)
  track = cut.main_track()
  match flaw {
    :bad_label(side, stamp, fault) => {
      (title, detail) =
        why_bad(stamp, fault, if side == :source { cut.timing.source_rate } else { rate })

      // A speed change's timecode is on a line of its own.
      word = if cut.event.speed?.entry == stamp { none } else { some(stamp.word) }
      Finding { kind: :bad_timecode, title, detail, lines, word, place, track }
    }
    :backwards(side) => {
      times = if side == :source { cut.event.source } else { cut.event.record }
      Finding {
        kind: :bad_timecode,
        title: "The {side.name} ends before it starts",
        detail: "{times.end.word.text} comes before {times.start.word.text}.",
        lines,
        word: times.end.word,
        place,
        track,
      }
    }
    :mismatch(expected) => {
      (title, detail) = why_mismatched(cut, expected)
      Finding { kind: :mismatch, title, detail, lines, place, track }
    }
  }
}

fn about_transition(cut: Cut, placed: [Cut]) -> Finding? {
  start = cut.event.record.start.word
  (title, detail): (Text, Text) = if transitions.is_adrift(cut, placed) {
    (
      "This transition doesn't meet the shot that it leaves",
      "No other row of event {cut.event.number} ends at {start.text} on its track.",
    )
  } else if transitions.follows_a_gap(cut, placed) {
    (
      "This transition follows an empty stretch",
      "On each of its tracks, a shot or a row of black should end at {start.text}.",
    )
  } else if transitions.is_too_long(cut) {
    length = frames(cut.event.transition.blended_frames())
    (
      "This transition is longer than its row",
      "It takes {length} from {start.text}, but the row ends at {cut.event.record.end.word.text}.",
    )
  } else {
    return none
  }

  Finding {
    kind: :conflict,
    title,
    detail,
    lines: [cut.event.line],
    word: start,
    place: cut.timing.record,
    track: cut.main_track(),
  }
}

fn about_unnamed(lines: [Size]) -> Finding {
  Finding {
    kind: :conflict,
    title: "{lines.size.with_noun("AX row has", "AX rows have")} no clip name",
    detail: "Any file could be meant on {phrases.lines(lines)}. Put * FROM CLIP NAME: and its name below the row.",
    lines,
  }
}

fn about_dispute(reel: Str, dispute: Dispute) -> Finding {
  Dispute { drop_line, non_drop_line } = dispute
  Finding {
    kind: :conflict,
    title: "FCM lines disagree about {reel}",
    detail: "They make it drop-frame on line {drop_line}, and non-drop on line {non_drop_line}.",
    lines: [min(drop_line, non_drop_line), max(drop_line, non_drop_line)],
  }
}

fn about_stray(cut: Cut, speed: Speed) -> Finding {
  // One that gave way to a later line was set aside without being checked at this rate.
  (title, detail): (Text, Text) = match speed.entry.label.fault(cut.timing.source_rate) {
    some(fault) => why_bad(speed.entry, fault, cut.timing.source_rate)
    none => (
      "This speed change starts outside its shot",
      "{speed.entry.word.text} isn't in the source on line {cut.event.line}, so it isn't applied.",
    )
  }

  Finding {
    kind: :conflict,
    title,
    detail,
    lines: [speed.line],
    word: speed.entry.word,
    place: cut.timing.record,
    track: cut.main_track(),
  }
}

fn about_semicolon(cut: Cut, semicolon: Semicolon, rate: Rate) -> Finding {
  Semicolon { word, line, counted } = semicolon
  why = if rate.is_drop() { ", since another line says that {cut.event.reel} is" } else { "" }
  Finding {
    kind: :conflict,
    title: "{word.text} is written as drop-frame",
    detail: "It's being counted at {counted.title}{why}.",
    lines: [line],
    word,
    place: cut.timing.record,
    track: cut.main_track(),
  }
}

fn why_bad(stamp: Stamp, fault: Fault, rate: Rate) -> (Text, Text) {
  written = stamp.word.text
  match fault {
    :not_a_time =>
      ("{written} isn't a time of day", "Hours stop at 23, and minutes and seconds at 59.")
    :frame_too_high => (
      "{written} doesn't exist",
      "At {rate.title}, a second's frames run from 00 to {rate.per_second - 1}.",
    )
    :skipped => {
      next = timecode.Label { ..stamp.label, frames: rate.skipped }.frame(rate)
        else panic("the label after those that are skipped exists")
      (
        "{written} is a skipped label",
        "Drop-frame goes from {rate.timecode(next - 1)} straight to {rate.timecode(next)}.",
      )
    }
  }
}

fn why_mismatched(cut: Cut, expected: Int) -> (Text, Text) {
  source = (cut.timing.source else panic("a mismatch has a source")).size()
  record = (cut.timing.record else panic("a mismatch has a record")).size()
  direction = if source > expected { "long" } else { "short" }
  need = if cut.event.speed is none {
    ""
  } else {
    ", which takes {expected.with_commas()} at this speed"
  }

  (
    "Source is {frames((source - expected).abs())} too {direction}",
    "{cut.event.reel} gives {frames(source)} to fill {record.with_commas()} of the film{need}.",
  )
}

// The same break on several tracks is one finding.
fn by_span(lanes: [Lane], breaks: fn(Lane) -> List<Span>) -> Map<Span, List<Track>> {
  claim every lane in lanes {
    every span in breaks(lane) { result.get(span) is some(on) and on.has(lane.track) }
  }

  claim every span, on in result {
    on.size > 0 and every track in on {
      any lane in lanes { lane.track == track and breaks(lane).has(span) }
    }
  }

  var found = Map<Span, List<Track>>()
  for lane in lanes {
    for span in breaks(lane) { found.get_or_insert(span, []).push(lane.track) }
  }

  found
}

fn unplaced_lines(list: Edl, placed: [Cut]) -> List<Size> {
  list.unreadable_lines()
    + placed.filter(cut => cut.timing.record is none).map(cut => cut.event.line)
}

// Sound tracks are often empty on purpose, so only a gap in the picture is a problem.
fn about_gap(gap: Span, on: [Track], placed: [Cut], left_out: [Size], rate: Rate) -> Finding {
  claim result.place == gap and result.kind == if on.has(:picture) { :gap } else { :note }

  lines = placed
    .filter(cut => cut.shows(on[0], gap.start - 1) or cut.shows(on[0], gap.end))
    .map(cut => cut.event.line)
  var detail = "Nothing is on {phrases.track_names(on)} {stretch(gap, rate)}."
  if lines is [before, .., after]
      and left_out.first_where(line => before < line < after) is some(line) {
    detail.add(" Line {line} couldn't be placed, and may belong here.")
  }

  (kind, name): (Kind, Str) = if on.has(:picture) { (:gap, "Gap") } else { (:note, "Silence") }
  Finding { kind, title: "{name} of {frames(gap.size())}", detail, lines, place: gap, track: on[0] }
}

fn about_overlap(overlap: Span, on: [Track], placed: [Cut], rate: Rate) -> Finding {
  lines = placed
    .filter(cut => cut.timing.record is some(span) and span.meets(overlap))
    .filter(cut => cut.event.tracks.any(track => on.has(track)))
    .map(cut => cut.event.line)
  Finding {
    kind: :overlap,
    title: "Overlap of {frames(overlap.size())}",
    detail: "More than one shot is on {phrases.track_names(on)} {stretch(overlap, rate)}.",
    lines,
    place: overlap,
    track: on[0],
  }
}

fn stretch(span: Span, rate: Rate) -> Text {
  "from {rate.timecode(span.start)} up to {rate.timecode(span.end)}"
}
