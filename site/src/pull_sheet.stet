// The pull list as it leaves the page, for whoever copies the cards. A warning goes with it, since
// they won't see the page.
import csv
import ./cuts { Cut }
import ./edl { Edl }
import ./footage { Handles }
import ./phrases
import ./reels { Reel }
import ./timecode { Rate }

// The lines that may need footage which isn't in the pull list.
pub fn uncounted_lines(list: Edl, placed: [Cut], pulled: [Reel]) -> List<Size> {
  unsure = pulled.flat_map(reel => reel.unsure_lines)
  Set.of(list.unreadable_lines() + unsure + cuts.unclear_lines(placed)).keys().sorted()
}

pub fn warnings(uncounted: [Size], likely_rate: Rate?) -> List<Text> {
  var found = List<Text>()
  if not uncounted.is_empty() {
    found.push(
      "This is incomplete. The footage for {phrases.lines(uncounted)} couldn't be worked out."
    )
  }

  if likely_rate is some(rate) {
    found.push("The frame rate looks wrong, so these counts may be too. Try {rate.title}.")
  }

  found
}

pub data Sheet {
  title: Text,
  rate: Rate,
  handles: Handles,
  pulled: List<Reel>,
  warnings: List<Text>,
}

pub fn Sheet.text(self) -> Text {
  spare = if @handles == 0 { "no handles" } else { "{@handles}-frame handles" }
  var lines = List<Text>()
  lines.push("Footage to keep for {@title}")
  lines.push("Counted at {@rate.title}, with {spare}. End points are excluded.")
  for warning in @warnings { lines.push("WARNING: {warning}") }
  for reel in @pulled {
    lines.push("\n{reel.name}: {phrases.frames(reel.frames)}")
    for range in reel.ranges {
      (start, end) = (reel.rate.timecode(range.start), reel.rate.timecode(range.end))
      lines.push("  {start} to {end}  {phrases.frames(range.size())}")
    }
  }

  lines.join("\n") + "\n"
}

pub fn Sheet.spreadsheet(self) -> Text {
  var writer = csv.Writer.for_people(',', [:words])
  writer.write_row(["Reel", "Start", "End (excluded)", "Frames", "Rate", "Handles", "Warning"])
  for warning in @warnings { writer.write_row(["", "", "", "", "", "", warning]) }
  for reel in @pulled {
    for range in reel.ranges {
      (start, end) = (reel.rate.timecode(range.start), reel.rate.timecode(range.end))
      writer.write_row([reel.name, start, end, "{range.size()}", reel.rate.title, "{@handles}", ""])
    }

    if not reel.unsure_lines.is_empty() {
      writer.write_row([
        reel.name,
        "",
        "",
        "",
        "",
        "",
        "More may be needed for {phrases.lines(reel.unsure_lines)}.",
      ])
    }
  }

  // Excel needs this mark to read the file as UTF-8.
  "\u{feff}{writer.take_text()}"
}
