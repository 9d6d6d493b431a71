// Each reel has a color, which is the same wherever the page draws it.
import ./session

// Red and amber are left for overlaps and gaps.
const hues = [250, 155, 310, 205, 115, 280, 180, 340, 230, 135]

live hue_by_reel = {
  var found = Map<Text, Int>()
  for at, reel in session.whole_sheet.pulled { found[reel.name] = hues[at % hues.size] }
  found
}

// Black isn't a reel, so it has no hue of its own.
pub fn hue(reel: Str) -> Int { @hue_by_reel.get(reel) else 0 }
