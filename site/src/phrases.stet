// Small pieces of English that several parts of the page share.
import ./timecode { Rate }
import ./tracks { Track }

pub fn frames(count: Int) -> Text { count.with_noun("frame", "frames") }

// Joins items as in "a, b and c".
pub fn series(items: [Text], last_word: Str = "and") -> Text {
  if items.size <= 1 { return items.join("") }
  "{items[..items.size - 1].join(", ")} {last_word} {items[items.size - 1]}"
}

pub fn track_names(list: [Track]) -> Text { series(list.map(track => track.title())) }

const most_lines_named = 8

pub fn lines(numbers: [Size], most: Size = most_lines_named) -> Text {
  var named = numbers[..min(numbers.size, most)].map(number => "{number}")
  if numbers.size > most { named.push("{numbers.size - most} more") }
  "{if numbers.size == 1 { "line" } else { "lines" }} {series(named)}"
}

pub fn every_line(numbers: [Size]) -> Text { lines(numbers, most: numbers.size) }

// A length as timecode would show it. So an hour of drop-frame is 1h, as it is by the clock.
pub fn length(count: Int, rate: Rate) -> Text {
  label = rate.label(count)
  hours = count / rate.per_day() * 24 + label.hours
  parts: List<(Int, Text)> = [
    (hours, "h"),
    (label.minutes, "m"),
    (label.seconds, "s"),
    (label.frames, "f"),
  ]
  written = parts.filter(part => part.0 > 0).map(((amount, unit)) => "{amount}{unit}")
  if written.is_empty() { "0f" } else { written.join(" ") }
}

expect series(["a", "b", "c"]) == "a, b and c"
expect lines([4]) == "line 4"
expect lines([1, 2, 3, 4, 5, 6, 7, 8, 9, 10]) == "lines 1, 2, 3, 4, 5, 6, 7, 8 and 2 more"
expect every_line([1, 2, 3, 4, 5, 6, 7, 8, 9]) == "lines 1, 2, 3, 4, 5, 6, 7, 8 and 9"
expect length(91_526, :fps25) == "1h 1m 1s 1f"
expect length(107_892, :fps30_drop) == "1h"
expect length(2_250_000, :fps25) == "25h"
expect length(0, :fps24) == "0f"
