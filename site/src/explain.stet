// Says in plain words what each line of a list means.
import ./cuts { Cut }
import ./edl { Line }
import ./event { Speed, Times, Transition }
import ./findings
import ./phrases
import ./timecode { Mode, Rate }
import ./tracks { Track }

pub fn line(written: Line, placed: [Cut]) -> Text {
  match written.meaning {
    :title(_) => "The name of the list."
    :another_title => "The name of another list, whose events are read as part of this one."
    :record_mode(mode) => "The film's timecode is {counting(mode)}."
    :source_mode(mode) => "The timecode of the reels that follow is {counting(mode)}."
    :event(at) => edit_in_words(placed[at])
    :speed(at) if placed[at].event.speed?.line != written.number =>
      "Not applied, since it starts outside the shot on line {placed[at].event.line}."
    :speed(at) => "The shot on line {placed[at].event.line} {pace(placed[at])}."
    :clip_name(at) => "The name of the clip on line {placed[at].event.line}."
    :file_name(at) => "The name of the clip on line {placed[at].event.line}, unless it has another."
    :more_sound(at) => "More sound channels for line {placed[at].event.line}."
    :comment => "A comment, which changes nothing."
    :unknown => "Not understood, and ignored."
    :unreadable(why) => "Left out. {findings.why_unreadable(why)}"
  }
}

table counting(mode: Mode) -> Str {
  :drop     => "drop-frame, which skips some labels but no frames"
  :non_drop => "non-drop, which uses every label"
}

fn edit_in_words(cut: Cut) -> Text {
  event = cut.event
  source = if event.is_black() { "black" } else { event.reel }
  at = event.record.start.word.text
  tail = phrases.frames(cut.tail)
  if cut.timing.record?.size() == 0 and cut.tail > 0 {
    return "Keep {source} running for {tail} under the transition at {at}."
  }

  var words = "{arrival(event.transition)} {source} on {track_names(event.tracks)} at {at}"
  if not event.is_black() { words.add(", using {stretch(event.source)} of the reel") }
  if cut.tail > 0 { words.add(". It runs on for {tail} under the next shot") }
  "{words}."
}

fn stretch(times: Times) -> Text { "{times.start.word.text} up to {times.end.word.text}" }

fn arrival(transition: Transition) -> Text {
  match transition {
    :cut => "Cut to"
    :dissolve(frames) => "Dissolve over {phrases.frames(frames)} to"
    :wipe(frames) => "Wipe over {phrases.frames(frames)} to"
    :key_background => "As the background of a key, cut to"
    :key => "Lay in"
  }
}

fn track_names(list: [Track]) -> Text {
  names = list.map(track => match track {
    :key => "top of the picture"
    :picture => "picture"
    :sound(channel) => "sound {channel}"
  })

  if names.is_empty() { "no track" } else { phrases.series(names) }
}

fn pace(cut: Cut) -> Text {
  speed = cut.event.speed else panic("a speed line's event has a speed")
  from = speed.entry.word.text
  if speed.thousandths == 0 { return "is frozen on {from}" }
  direction = if speed.thousandths < 0 { "backward " } else { "" }
  "plays {direction}at {percent(speed, cut.timing.source_rate).abs()}% speed from {from}"
}

// A speed as a percentage of normal, to the nearest whole one.
pub fn percent(speed: Speed, rate: Rate) -> Int {
  (Int(speed.thousandths) + 5 * rate.per_second).floor_div(10 * rate.per_second)
}

// How a cut's two durations compare, in a word or two.
pub fn comparison(cut: Cut) -> Text {
  (some(source), some(record)) = (cut.timing.source, cut.timing.record) else return "Can't compare"
  if cut.event.speed is some(speed) {
    verdict = if cut.timing.has_mismatch() { "Doesn't fit" } else { "Fits" }
    return "{verdict} {percent(speed, cut.timing.source_rate)}% speed"
  }

  difference = source.size() - record.size()
  if difference == 0 { return "Equal" }
  "Source {difference.abs().with_commas()} {if difference > 0 { "longer" } else { "shorter" }}"
}
