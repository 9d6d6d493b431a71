# Edit List Decoder

A web page that checks a film's edit decision list frame by frame, and says which footage to keep
from each camera card before the cards go back. It has no server, and the list never leaves the
browser. It's written in Stet, whose pages are experimental, and it has only been tried in Chromium.

    stet run --watch    # serves it at http://127.0.0.1:8080
    stet test           # needs Node 22.15 or later, and Chromium
    stet prove
    stet release        # writes the site to site/dist

## Using it

Paste a list, drop a file on the page, or open an example. It reads CMX 3600, and plain tables whose
rows have a reel and four timecodes. A file that isn't UTF-8 or UTF-16 is read as Latin-1, so its
names may show the wrong letters. Choose the frame rate. If another fits better, the page says so.

- **The check** lists gaps, overlaps, timecodes that can't exist and durations that differ. Press one
  to see it on the timeline, or its line number to mend it.
- **The timeline** draws the cuts in order, and its monitor names the source frame at the playhead.
  Drag to scrub. ← and → step a frame, or a second with Shift, ↑ and ↓ go from edit to edit, Space
  plays, and + and − zoom, as does Ctrl with the wheel.
- **Footage to keep** has each reel's merged ranges, with optional handles, to copy or download. It
  can leave out the sound, as below.
- **Cards** says which of the cards in hand can go back, as below.
- **Line by line** explains every line, and **Which rate?** has the evidence for each frame rate.

The latest list, rate, handles, cards and ticks are saved in the browser, as is "Picture only".
Replacing your list offers an Undo, for ten seconds.

## A pull list of the picture only

Tick "Picture only" in Footage to keep, and the pull list leaves out the rows that have only sound,
and any reel that has no other rows. The box starts clear, and stays as it is when the list is edited
or replaced. Each of the browser's tabs has its own.

- A row goes by its tracks. A key on V counts as picture, as does a row that names no track, or says
  NONE and gets no channel from an AUD line.
- A row with picture keeps all of its footage, with its handles, speed change and run-on. So one that
  has sound too still runs on under a transition that's only in the sound.
- The ranges, their lines, "Used again", a reel's "More may be needed", and the reels and total at the
  top follow those rows. The total's label says that it's for picture, and the tab, its copy and its
  download say "Picture only. Sound is left out."
- "At least", the warnings and the note about AX files are those of the whole list.
- With no reel left, the tab says that the list needs no picture, unless a row can't be read. As with
  any empty pull list, there's nothing to copy or download, and a search shows "No results" instead.
- The check, the timeline, Line by line and Cards still have the sound. So a card that's needed only
  for its sound is still kept.

## Which cards can go back

Cards always go by the whole pull list, with its sound.

Type one card on each line. A colon may follow, and then reels or files that are on it:

    A001
    SD 2: C0001.MP4, C0002.MP4

Capitals, blank lines and spare spaces don't count, and lines with the same card are one card. A line
whose card's name is missing or has a comma is pointed out, and gives no card.

A card's own name, and each name after its colon, matches the reel with that name. An AX file goes by
its clip name, with or without the AX that the pull list puts before it. A name that ends in a digit
also matches names that go on with anything but a digit, so A001 matches A001C003 and not A0012. A
reel that several cards match is on each, marked as shared. The other reels are under "On no card",
where you can tick them as Elsewhere. A tick never takes a reel off a card.

| Verdict | When |
|-|-|
| Keep | A reel in the pull list is on it, even one with 0 frames. Its sum has the handles, and says "At least" whenever the pull list is incomplete. |
| Hold | Otherwise, for each of these that applies: the list has no events, a row can't be read, the picture has a gap, AX rows have no name, a reel on no card isn't ticked, or the card matches a reel that's read as black. |
| Can go back | Otherwise. Other problems hold no card. |

The tab, its copy and its download have every card and every reel, the pull list's warnings and note,
and a reminder that the verdicts are for this list alone. Cards and ticks never change the check, the
pull list or its total.

Editing the list keeps the cards and the ticks. Replacing it clears the ticks, as does pasting a list
over the whole of it, and Undo brings them back with their list. Each of the browser's tabs has its
own list and ticks, and they all share the cards. With an empty list, Cards is the only tab below it.

## Limits

Each of these can lose footage while the total looks exact, and so can let a card go back too soon.

| Limit | What to do |
|-|-|
| Two cards' files with the same name, such as C0001.MP4, are one AX reel. The pull list says so. | Put the card in each clip's name, or give each card a reel. |
| A REEL line's name is replaced by a clip name that a struck-out row left below it, or by a TO CLIP NAME below a second dissolve with the same number. The list can't say which name is right. | When you strike out a row, delete its clip name. Give each dissolve its own event number. |
| A name at the end of a row is replaced by a later cut's clip name, if the two rows share a number. Here too, either name could be right. | Give each cut its own event number. |
| With only spaces between columns, `Card A` before the timecodes is the reel Card on sound 1, which "Picture only" leaves out. | Divide the columns with tabs or commas, or write `Card_A`. |
| `101,V` is event 101 on a reel called V. | Give the row an event number, as in `1,101,V`. |
| A speed is taken as it's written. At 059.9 on 29.97, a minute keeps 3,594 frames and not 3,600, unless its row lists them. | Write 060.0, or add handles. |
| A row whose timecodes have no separators may only be noted as ignored. | Read the notes in The check, and put the colons in. |
| A row that has run onto the end of a `*` line is part of that comment. | Compare the number of events with your editing system's, and put the row on its own line. |
| A row above every FCM line is under neither kind, so a later FCM line can change how its reel is counted, and hide a skipped label that's written with colons. | Put an FCM line above the first row. |
| A card that's really called Black, BLK or BL needs no footage, though the Cards tab holds it. | Rename it in the list, as in `Black_1`. |
| A card is known only by the names that you give it, and a file's name that has a comma can't be given. | Read "On no card" before you tick it all. Take the comma out of the clip's name in the list. |

## Questions that the brief leaves open

Where there's doubt about footage, the page keeps more, or says that it doesn't know.

- **What's a reel?** Each name is one, whatever its capitals. Only the Cards tab groups names such as
  A001C003 by their prefix. BL, BLK and BLACK need no footage, and each named clip on AX is its own reel.
  A row keeps the first FROM or TO CLIP NAME that's written for it. In a table with tabs, commas or
  bars, a reel's name is its whole cell.
- **Files on AX.** A line such as `REEL AX IS CLIP C0001.MP4` names the AX row just above it, unless
  that row gets a clip name another way. One that's written below a later cut, or a later key's
  background, doesn't replace it. Below any other row, even one that's struck out, a REEL line is a
  comment, as `EFFECTS NAME IS …` is. AX rows that need footage and have no name are listed as AX.
  Together they're one problem, and the pull list is incomplete. If any file is named, the pull list
  says once that files are told apart by name alone.
- **What does a skipped label stand for?** Nothing. Like any timecode that can't exist, it's flagged,
  and that side of its row isn't counted. If that could hide footage, the total says "At least", and
  the pull list carries a warning, in its copy and its download too.
- **What if the durations differ?** The row is flagged, and its source range is kept as it's written.
  At normal speed, a source that's too short also marks the pull list as incomplete.
- **Dissolves and wipes** need the shot that they leave to run on for their length, so that's kept.
  It's the shot that ends where they start, and an AUD line's channels go to both. The pull list is
  marked incomplete if a row on their track can't be placed, if they start inside a shot that ends
  before they do, or if they don't meet the shot above that has their event's number. So it is if they
  follow an empty stretch of one of their tracks, and no row, even of black, ends where they start.
  Each of those last two is also a problem, even if only black came before the gap, though a transition
  gets one at most. With no earlier row on a track, they come up from nothing. One of no frames is a cut.
- **Which lines are rows?** Any that has something like a timecode, unless it begins with `*`, `#`,
  `SPLIT:`, `TITLE:` or `FCM:`. A whole row that begins like `#12` or `#N/A` is flagged as unreadable.
  An e-mail's `>` marks are passed over, so quoted rows count. A `REEL AX IS CLIP` line is only a row
  if it has four timecodes.
- **A speed change** (M2) keeps both the range that its row lists and the frames that it plays. Its
  durations may differ by rounding, or be equal, since not every system scales them. In an event of
  several rows, it goes to the one from its reel whose source is nearest to its timecode. If that's
  outside its row's source, counting both ends as inside, it's a problem on its own line. It isn't
  applied, so the row is read as it would be without it, and the pull list is incomplete.
- **Is an empty sound track a gap?** It's noted as silence, and isn't counted as a problem. Gaps are
  looked for between the first frame on any track and the last. A key has a track of its own.
- **When is a rate likely wrong?** When another has at most half as many faults. The page never
  switches by itself. 23.976 and 24 count alike, so they're one choice, as are the other such pairs.
- **Drop-frame and non-drop can be mixed.** The first FCM line is about the record. A later one, or
  semicolons on just one side of a row, sets how that row's reel is counted. A timecode that has a
  semicolon but is being counted as non-drop is a problem. So is a reel, other than black, that has
  rows under both kinds of FCM line, whatever the rate or their semicolons. That makes the pull list
  incomplete.
- **Midnight.** A shot from hour 23 to hour 00 crosses it. Any other end before its start is a
  mistake, unless the shot plays in reverse, when either end may come first. Handles don't reach back
  before 00:00:00:00, but a shot that plays in reverse does. If one shot starts in the film's hour 23
  and any ends in its hour 00, those that start before noon are the next day's.

## The rules, and what's proved

These are proved for every input, for calls that return. The files are in site/src. Under each rule
is where its proof stops.

- **No row vanishes.** Each becomes an event or a speed change, or is marked as unreadable. A reel has
  one name and one way of counting. Each event becomes one cut, with its own spans. (edl.stet,
  cuts.stet)
  - Splitting a line into words, telling what looks like a timecode, reading the columns, and matching
    a clip's name or a REEL, M2, AUD or FCM line to its rows are only tested, as is telling a REEL
    line from a row. So the rules below take each row's reel, tracks, speed and FCM line on trust.
- **No shot plays from outside its source.** The speed change that a row was given is set aside just
  when its timecode exists, the source can be measured, and the one is outside the other. (timing.stet,
  cuts.stet)
  - That a stray M2 line gives way to a later one is only tested.
- **All arithmetic is in whole frames, with end points excluded.** Two valid labels give the frames
  from the first up to the second, at the chosen rate and in the reel's mode. If they're out of order,
  they cross midnight, play in reverse or give no span, as above. At normal speed, a row is flagged
  for its durations exactly when they differ. (timing.stet)
  - How far a speed change's durations may differ is only tested.
- **Drop-frame skips labels without losing frames.** At every rate, each tick of a timecode clock is
  one frame later, each frame of the day has a label, and no two labels share a frame. (timecode.stet)
  - Reading and writing a label's text is only tested.
- **A skipped label is flagged.** So is any other label that names no frame, in a row or its speed
  change, and no other label is. That goes by how its side is being counted, and a reel or a film
  whose rows have semicolons is never counted as non-drop without a problem. (timing.stet,
  findings.stet, report.stet)
- **Gaps and overlaps are exact.** Every track in use is checked. A frame of the film is in a gap just
  when no placed shot is on it, and in an overlap just when two or more are. (lanes.stet, spans.stet)
- **"No problems" means what it says.** These are always problems, and nothing else is: an unreadable
  row, a second title, a first FCM line or a semicolon that contradicts the counting, a bad timecode,
  durations that are flagged, a transition that doesn't meet its event's shot or that follows an empty
  stretch, AX rows with no name, a reel that FCM lines count both ways, a speed change that's set aside,
  a gap in the picture and an overlap. (findings.stet, report.stet, disputes.stet)
  - Telling that a transition doesn't meet its event's shot, a finding's wording and the notes are only
    tested. So are how many problems there are, and the lines that they name for a gap, an overlap, a
    semicolon, a transition, AX rows, a reel or a speed change that's set aside.
- **No listed footage is left out.** Every event's reel is in the whole pull list, apart from black. Its
  ranges have just the frames that its shots need, where those can be measured: the ones that they
  list, play at another speed or run on for under a transition, and their handles. Each frame that the
  monitor names is among them, unless it's black or its row lists too few. (cuts.stet, footage.stet,
  reels.stet, playback.stet)
  - Which names mean black is only tested.
- **An incomplete pull list says so.** The total says "At least" just when a row can't be read, a
  shot's footage can't be measured, a source at normal speed is too short to fill its place, a row
  leaves a transition unclear, an AX row that may need footage has no name, FCM lines count a reel both
  ways, or a speed change is set aside. So under an exact total, no frame comes from an unnamed file,
  and no transition comes up from nothing once its track has had a shot. The copy of an incomplete list
  has the warning, and so do the rows of the download. They warn of a likely wrong rate too, and say
  how named files are told apart. The page copies and downloads nothing but such a sheet, or the
  cards' verdicts. (pull_sheet.stet, app.stet)
  - Turning those rows into CSV, the ranges that both exports print, telling that a file is named and
    saying so only once, and that the sheet is the latest one are only tested. The claims in app.stet
    rely on Stet's experimental model of a page.
- **Footage that's used twice counts once.** No reel is listed twice, and black never is. A reel's
  ranges never touch, its total is the number of different frames in them, and the total to keep is
  the sum of the reels'. (reels.stet, spans.stet, pull_sheet.stet)
  - The "Used again" column is only tested.
- **"Picture only" has the picture, and no more.** Its reels are just those of the rows with picture,
  apart from black. It has every frame that those rows need, where they can be measured, and none that
  only a sound row needs. Its warnings and note are the whole list's. Its copy says that sound is left
  out, and so do the rows of its download. (pull_sheet.stet)
  - That the box chooses this sheet, that the page says so, and that the exports don't say so with the
    box clear are only tested. So are each range's lines, and saying that no picture is needed.
- **No card goes back too soon.** The cards are never judged by a pull list of the picture only. None
  is "Can go back" while a reel in the pull list is on it, while a row can't be read, or while any
  row's reel, other than black, has neither a card nor a tick. A card has just the reels that its names
  match, whatever is ticked, and they're marked as shared just when another card matches them too. It's
  Keep just when it has one. Otherwise it has each reason for Hold that applies and no other, and can
  go back just when there's none. Its sum is that of its reels, and says "At least" just when the pull
  list is incomplete. (cards.stet, verdicts.stet, card_sheet.stet)
  - Reading the typed lines, ignoring capitals and spaces, and telling black or a named file are only
    tested. So are the reasons' words, and the lines and counts in them.
- **No reel is lost between the cards.** Each one in the pull list is under a card, or else on no card.
  The copy names every reel, and every card with its verdict. The download has a row for each card, for
  each of its reels and for each reel on no card. Both have the pull list's warnings and note, and say
  that they're for this list alone. (verdicts.stet, card_sheet.stet)
  - Which card a reel is under in the copy, the ranges, reasons, sums and marks in both exports, and
    turning the rows into CSV are only tested. So is keeping and clearing the ticks. The check and the
    pull list are never given the cards or the ticks, and a test sees that they don't change.
- **Advice about the rate helps.** A rate's faults are the events with a label that it rules out, the
  others whose durations are flagged, and a drop-frame setting that disagrees. A suggested rate has the
  fewest, and fewer than the current one. It's given whenever there are faults and some rate halves
  them. Of rates that tie, one that agrees with the list about drop-frame comes first. (rates.stet)
  - Choosing the nearest of several that tie is only tested.

The compiler checks that the page's code makes no request, and has no link or image that could carry
the list away (package.stet).

Nothing is proved about panics. Overflows and indexes that the compiler can't rule out are checked at
run time. session.stet, which passes the list, the rate, the handles, the cards and the ticks to the
proved functions, is otherwise only tested, as is everything that the page draws and does.

Generated lists are written out as text, and a model that goes frame by frame checks their verdict,
total, copy and download. With one of five kinds of typo put in, they must lose no frame without a
warning. Others have unnamed files, FCM lines, stray M2 lines or gaps, and must get just the right
problems. Others have sound from the same reels, which must add nothing to "Picture only". Another
model checks the verdicts of generated cards and ticks. The page tests read back its figures, tables
and drawings, and two use lists of 2,000 events. All the test lists were written for this project, and
none came from a real editing system.

## The code

| Job | Files in site/src |
|-|-|
| Frames | timecode, spans |
| Reading a list | words, tracks, event, edl |
| Checking it | timing, cuts, disputes, lanes, footage, reels, rates, report |
| Judging the cards | cards, verdicts |
| Putting it in words | phrases, findings, explain, pull_sheet, card_sheet |
| The timeline's arithmetic | viewport, playback |
| The page's state | session, playhead, opening, colors |
| Views | app, and the rest, most with a style sheet beside them |

The page uses Stet's look, icons, data_table, code_view, uploads, gestures, tabs, menus, toasts and
tooltips. It leaves three parts that might have fitted. zoomable scales a picture both ways, where a
timeline has to stretch only in time. shortcuts is for commands that work across a page, and the
timeline's keys apply only while it has the focus. panes fill a window, and this page scrolls. The
cards go in a plain field and not code_view's, so that a card's long line of files wraps.
