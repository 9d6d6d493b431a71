# Edit List Decoder

A web page that checks a film's edit decision list frame by frame, and says which footage to keep
from each camera card before the cards go back. It has no server, and the list never leaves the
browser. It's written in Stet, whose pages are experimental, and it has only been tried in Chromium.

    stet run --watch    # serves it at http://127.0.0.1:8080
    stet test           # needs Node 22.15 or later, and Chromium
    stet prove
    stet release        # writes the site to site/dist

## Using it

Paste a list, drop a file on the page, or open an example. It reads CMX 3600, and plain tables whose
rows have a reel and four timecodes. Choose the frame rate. If another fits better, the page says so.

- **The check** lists gaps, overlaps, timecodes that can't exist and durations that differ. Press one
  to see it on the timeline, or its line number to mend it.
- **The timeline** draws the cuts in order, and its monitor names the source frame at the playhead.
  Drag to scrub. ← and → step a frame, or a second with Shift, ↑ and ↓ go from edit to edit, Space
  plays, and + and − zoom, as does Ctrl with the wheel.
- **Footage to keep** has each reel's merged ranges, with optional handles, to copy or download.
- **Line by line** explains every line, and **Which rate?** has the evidence for each frame rate.

The latest list, rate and handles are saved in the browser. Replacing your list offers an Undo.

## Questions that the brief leaves open

Where there's doubt about footage, the page keeps more, or says that it doesn't know.

- **What's a card?** Each reel name is one, whatever its capitals. Names such as A001C003 aren't
  grouped by their prefix. BL, BLK and BLACK need no footage, and each named clip on AX is its own reel.
- **What does a skipped label stand for?** Nothing. Like any timecode that can't exist, it's flagged,
  and that side of its row isn't counted. If that could hide footage, the total says "At least", and
  the pull list carries a warning, in its copy and its download too.
- **What if the durations differ?** The row is flagged, and its source range is kept as it's written.
- **Dissolves and wipes** need the shot that they leave to run on for their length, so that's kept.
- **A speed change** (M2) keeps both the range that its row lists and the frames that it plays. Its
  durations may differ by rounding, or be equal, since not every system scales them.
- **Is an empty sound track a gap?** It's noted as silence, and isn't counted as a problem. Gaps are
  looked for between the first frame on any track and the last. A key has a track of its own.
- **When is a rate likely wrong?** When another has at most half as many faults. The page never
  switches by itself. 23.976 and 24 count alike, so they're one choice, as are the other such pairs.
- **Drop-frame and non-drop can be mixed.** The first FCM line is about the record. A later one, or
  semicolons on just one side of a row, sets how that row's reel is counted.
- **Midnight.** A shot from hour 23 to hour 00 crosses it. Any other end before its start is a
  mistake, unless the shot plays in reverse. Handles don't reach back before 00:00:00:00.

## The rules, and what's proved

These are proved for every input, for calls that return. The files are in site/src.

- **All arithmetic is in whole frames, with end points excluded.** Two valid labels in order give
  the frames from the first up to the second. At normal speed, a row is flagged for its durations
  exactly when they differ. (timing.stet)
- **Drop-frame skips labels without losing frames.** At every rate, each tick of a timecode clock is
  one frame later, each frame of the day has a label, and no two labels share a frame. (timecode.stet)
- **A skipped label is flagged.** So is any other of a row's four labels that names no frame.
  (timing.stet)
- **Gaps and overlaps are exact.** On a track, a frame of the film is in a gap just when no placed
  shot is on it, and in an overlap just when two or more are. (lanes.stet, spans.stet)
- **No listed footage is left out.** Every event's reel is in the pull list, apart from black, and its
  ranges have every frame of each source span that could be measured. They have nothing but what its
  shots need. For a shot at normal speed that stays clear of midnight, that's just its own frames, its
  run under a transition and its handles. (reels.stet, footage.stet)
- **Footage that's used twice counts once.** A reel's ranges never touch, and its total is the number
  of different frames in them. (reels.stet, spans.stet)
- **Advice about the rate helps.** A suggested rate has the fewest faults, and fewer than the current
  one. It's given whenever there are faults and some rate halves them. (rates.stet)

The rest is only tested: reading and writing the text, counting each rate's faults, finding the shot
that a dissolve leaves, speed changes, laying out a film that crosses midnight, the wording, the
exports, and everything that the page draws and does. The page tests read back its figures, tables
and drawings, and one uses a list of 2,000 events. All the test lists were written for this project,
and none came from a real editing system.

## The code

| Job | Files in site/src |
|-|-|
| Frames | timecode, spans |
| Reading a list | words, tracks, event, edl |
| Checking it | timing, cuts, lanes, footage, reels, rates |
| Putting it in words | phrases, findings, explain, pull_sheet |
| The timeline's arithmetic | viewport, playback |
| The page's state | session, playhead, opening, colors |
| Views | app, and the rest, most with a style sheet beside them |

The page uses Stet's look, icons, data_table, code_view, uploads, gestures, tabs, menus, toasts and
tooltips. It leaves three parts that might have fitted. zoomable scales a picture both ways, where a
timeline has to stretch only in time. shortcuts is for commands that work across a page, and the
timeline's keys apply only while it has the focus. panes fill a window, and this page scrolls.
