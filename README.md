# Edit List Decoder

A web page that checks a film's edit decision list frame by frame, and says which footage to keep
from each camera card before the cards go back. It has no server, and the list never leaves the
browser. It's written in Stet, whose pages are experimental, and it has only been tried in Chromium.

    stet run --watch    # serves it at http://127.0.0.1:8080
    stet test           # needs Node 22.15 or later, and Chromium
    stet prove
    stet release        # writes the site to site/dist

## Using it

Paste a list, drop a file on the page, or open an example. It reads CMX 3600, and plain tables whose
rows have a reel and four timecodes. A file that isn't UTF-8, or UTF-16 with a byte order mark, is read
as Latin-1, so its names may be wrong. Choose the frame rate. If another has at most half as many
faults, the page says so.

- **The check** lists gaps, overlaps, timecodes that can't exist and durations that differ. Press one
  to see it on the timeline, or its line number to mend it.
- **The timeline** draws the cuts in order, and its monitor names the source frame at the playhead.
  Drag to scrub. ← and → step a frame, or a second with Shift, ↑ and ↓ go from edit to edit, Space
  plays, and + and − zoom, as does Ctrl with the wheel.
- **Footage to keep** has each reel's merged ranges, with optional handles, to copy or download. It
  can leave out the sound, as below.
- **Cards** says which of the cards in hand can go back, as below.
- **Line by line** explains every line, and **Which rate?** has the evidence for each frame rate.

The latest list, rate, handles, cards and ticks are saved in the browser, as is "Picture only".
Replacing your list offers an Undo for ten seconds, unless you paste over it in its field.

## A pull list of the picture only

Tick "Picture only" in Footage to keep, and the pull list leaves out the rows that have only sound,
and any reel that has no other rows. The box starts clear, and stays as it is when the list is edited
or replaced. Each of the browser's tabs has its own.

- A row goes by its tracks. A key on V counts as picture, as does a row that names no track, or says
  NONE and gets no channel from an AUD line.
- A row with picture keeps all of its footage, with its handles, speed change and run-on. So one that
  has sound too still runs on under a transition that's only in the sound.
- The ranges, their lines, "Used again", a reel's "More may be needed", and the reels and total at the
  top follow those rows. The total's label says that it's for picture, and the tab, its copy and its
  download say "Picture only. Sound is left out."
- "At least", the warnings and the note about AX files are those of the whole list.
- With no reel left, the tab says that the list needs no picture, unless a row can't be read. As with
  any empty pull list, there's nothing to copy or download, and a search shows "No results" instead.
- The check, the timeline, Line by line and Cards still have the sound. So a card that's needed only
  for its sound is still kept.

## Which cards can go back

Cards always go by the whole pull list, with its sound.

Type one card on each line. A colon may follow, and then reels or files that are on it:

    A001
    SD 2: C0001.MP4, C0002.MP4

Capitals, blank lines and spare spaces don't count, and lines with the same card are one card. A line
whose card's name is missing or has a comma is pointed out, and gives no card.

A card's own name, and each name after its colon, matches the reel with that name. An AX file goes by
its clip name, with or without the AX that the pull list puts before it. A name that ends in a digit
also matches names that go on with anything but a digit, so A001 matches A001C003 and not A0012. A
reel that several cards match is on each, marked as shared. The other reels are under "On no card",
where you can tick them as Elsewhere. A tick never takes a reel off a card.

| Verdict | When |
|-|-|
| Keep | A reel in the pull list is on it, even one with 0 frames. Its sum has the handles, and says "At least" whenever the pull list is incomplete. |
| Hold | Otherwise, for each of these that applies: the list has no events, a row can't be read, the picture has a gap, AX rows have no name, a reel on no card isn't ticked, the card matches a reel that's read as black, or it matches a clip's name that's written in the list. |
| Can go back | Otherwise. Other problems hold no card. |

A clip's name is written under one of the four headings below, on a REEL line, or at the end of a row
that can be read. There each of a table's cells counts as a name. It holds its card even if its row has
a reel, or no row keeps it, and a heading or a REEL line counts with or without a `*`. The reason gives
the name and its line, and ticks don't lift it.

The tab, its copy and its download have every card and every reel, the pull list's warnings and note,
and a reminder that the verdicts are for this list alone. Cards and ticks never change the check, the
pull list or its total.

Editing the list keeps the cards and the ticks. Replacing it clears the ticks, and Undo brings them back
with their list. Pasting a list over the whole field clears them for good. Until it's reloaded, each of
the browser's tabs has its own list and ticks, and they all share the cards. With an empty list, Cards
is the only tab below it.

## Limits

The page may say "No problems" and give an exact total in spite of any of these.

| Can lose footage, and may let a card go back | What to do |
|-|-|
| Two cards' files with the same name, such as C0001.MP4, are one AX reel. The pull list says so. | Put the card in each clip's name, or give each card a reel. |
| Two files on one reel share any timecodes that they have in common, whatever their clip names or SOURCE FILE lines say. | Give each file its own reel, or its own name on AX. |
| An AX row can get the wrong name. One that a struck-out row left behind replaces a name from a REEL line or the row's end, or names a row that had none. A later row with the same number can take the row's name or replace it. The card with the lost name is held. | When you strike out a row, delete its notes. Give each cut and each dissolve its own event number, with its names just below it. |
| A file in Shift JIS or GBK can make two names into one. | Save it as UTF-8. |
| With only spaces between columns, or between all four timecodes, `Card A` before them is the reel Card on sound 1, which "Picture only" leaves out. | Divide the columns with tabs or commas, or write `Card_A`. |
| A cell that ends just as a CMX row's columns do, such as `Cam A C` or `Cam A D 1`, is read as those if it's next to the timecodes. Between commas or bars, that takes a V or a number at its start. | Put a column of tracks after it. |
| A table's other columns can be taken for the reel. `101,V` and `,V` are a reel called V, and a scene and a reel such as `12A,A1` are the reel 12A on sound 1. | Begin each row with its number and its reel, as in `1,101,V`. |
| A column of notes beside an empty name names an AX row, so different files merge. | Delete the column. |
| A speed is taken as it's written. At 059.9 on 29.97, a minute keeps 3,594 frames and not 3,600, unless its row lists them. | Write 060.0, or add handles. |
| When an event's rows start on one reel and frame, and some have no M2 line, the list can't say whose the speed is. One that's meant for the sound or the empty row goes to the picture or the row with a length. | Give each of those rows an M2 line, in their order, even at normal speed. |
| A fast shot runs on at normal speed, if the empty row of its dissolve has no M2 line. | Give that row one, or add handles. |
| A row on NONE doesn't run on under a dissolve. A struck-out row's AUD line makes it sound, which "Picture only" leaves out. | Write its tracks, such as V. |
| A row whose timecodes have no separators may only be noted as ignored, or not at all if it's quoted with `>`. | Put the colons in. |
| A row that has run onto the end of a `*`, TITLE or FCM line vanishes. So does one that begins with a reel such as `Title: End card`, if the list has no title. | Compare the number of events with your editing system's. Put the row on its own line, with its number first. |
| A card that's really called Black, BLK or BL needs no footage, though the Cards tab holds it. | Rename it in the list, as in `Black_1`. |
| A card is known only by the names that you give it, and a name that has a comma can't be given. | Read "On no card" before you tick it all. Take the comma out of the name in the list. |
| The download writes the reel 007 as `'007`, so a program that reads it won't find that reel. | Take the mark off. |

| Can count footage twice | What to do |
|-|-|
| A table's notes become part of a reel's name, if they come between it and its tracks or beside an AX row's name. | Delete the column. |
| So does an event's number, if it's like `002A` or is next to a page break or an unusual space. | Look for numbers in the reels' names, and retype them. |

| Can hide a skipped label | What to do |
|-|-|
| A row above every FCM line is under neither kind, so a later FCM line can change how its reel is counted. | Put an FCM line above the first row. |
| A row that has semicolons only in its record makes its whole reel non-drop, though an FCM line says drop-frame. | Write all of a drop-frame reel's timecodes with semicolons. |
| At 29.97 or 59.94, a semicolon on an M2 line isn't checked. | Put semicolons in its row's source too. |
| At 29.97 or 59.94, drop-frame that's counted as non-drop is a problem in The check, but the pull list may have no warning. A few real mistakes can silence the advice about any rate. | Clear The check before you send a pull list. |

| Can lose your list | What to do |
|-|-|
| The browser saves one list, from the tab that changed last, even if only a box was ticked. Reloading another tab replaces its list with that one. | Work in one tab, and keep the list's file. |
| Pasting outside a field replaces the list, even with one timecode or part of a pull list. | Press Undo within ten seconds. |
| Pasting over the whole field offers no Undo. | Ctrl+Z brings back the text, but not the ticks. |

## Questions that the brief leaves open

Where there's doubt about footage, the page keeps more, or says that it doesn't know, except as in Limits.

- **What's a reel?** Each name is one, whatever its capitals. Only the Cards tab groups names such as
  A001C003 by their prefix. BL, BLK and BLACK need no footage, and each named clip on AX is its own reel.
  In a table with tabs, commas or bars, a reel's name is its whole cell, even if each start shares a
  cell with its end. Where tabs or bars divide a row's columns, a comma is part of its cell. Between
  commas, a quoted name loses its own.
- **What names a clip?** The end of its row, or a `*` line with one of four headings: FROM CLIP NAME,
  TO CLIP NAME, KEY CLIP NAME or plain CLIP NAME. Any other heading is a comment. A row keeps the first
  that's written for it, though a dissolve on a row by itself takes a TO name over a FROM name.
- **Files on AX.** A line such as `REEL AX IS CLIP C0001.MP4` names the AX row just above it, unless
  that row gets a clip name another way. One that's written below a later cut, or a later key's
  background, doesn't replace it. Below any other row, even one that's struck out, a REEL line is a
  comment, as `EFFECTS NAME IS …` is. AX rows that need footage and have no name are listed as AX.
  Together they're one problem, and the pull list is incomplete. If any file is named, the pull list
  says once that files are told apart by name alone.
- **What does a skipped label stand for?** Nothing. Like any timecode that can't exist, it's flagged,
  and that side of its row isn't counted. If that could hide footage, the total says "At least", and
  the pull list carries a warning, in its copy and its download too.
- **What if the durations differ?** The row is flagged, and its source range is kept as it's written.
  At normal speed, a source that's too short also marks the pull list as incomplete.
- **Dissolves and wipes** need the shot that they leave to run on for their length, so that's kept.
  It's the shot that ends where they start, and an AUD line's channels go to both. The pull list is
  marked incomplete if a row on their track can't be placed, if they start inside a shot that ends
  before they do, or if they don't meet the shot above that has their event's number. So it is if they
  follow an empty stretch of one of their tracks, and no row, even of black, ends where they start.
  Each of those last two is also a problem, even if only black came before the gap. So is being longer
  than their own row in the film, which changes no footage. A transition gets one of these at most. With
  no earlier row on a track, they come up from nothing. One of no frames is a cut.
- **Which lines are rows?** Any that has something like a timecode, unless it begins with `*`, `#`,
  `SPLIT:`, `TITLE:` or `FCM:`. A whole row that begins like `#12` or `#N/A` is flagged as unreadable.
  An e-mail's `>` marks are passed over, so quoted rows count. A `REEL AX IS CLIP` line is only a row
  if it has four timecodes. A reel or a clip can be named by its date, as in `2026.01.04.A`, unless
  that's written just as a timecode is, like `26.01.04.01`.
- **A speed change** (M2) keeps both the range that its row lists and the frames that it plays. Its
  durations may differ by rounding, or be equal, since not every system scales them. In an event of
  several rows, it goes to the one from its reel whose source is nearest to its timecode. If that's
  outside its row's source, counting both ends as inside, it's a problem on its own line. It isn't
  applied, so the row is read as it would be without it, and the pull list is incomplete.
- **Rows that start on one reel and frame** take their event's M2 lines in order. If there are more of
  them than lines, rows with a length in the film come before empty ones, and then picture before sound.
  A line never goes to a row below it.
- **Is an empty sound track a gap?** It's noted as silence, and isn't counted as a problem. Gaps are
  looked for between the first frame on any track and the last. A key has a track of its own.
- **When is a rate likely wrong?** When another has at most half as many faults. The page never
  switches by itself. 23.976 and 24 count alike, so they're one choice, as are the other such pairs.
- **Drop-frame and non-drop can be mixed.** The first FCM line is about the record. A later one, or
  semicolons on just one side of a row, sets how that row's reel is counted. A source or a record that
  has a semicolon but is being counted as non-drop is a problem, apart from black's source at 29.97 or
  59.94. So is a reel, other than black, that has rows under both kinds of FCM line, whatever the rate
  or their semicolons. That makes the pull list incomplete.
- **24, 25, 48 and 50 fps have no drop-frame.** There, any FCM line that says drop-frame is a problem,
  and so is a semicolon in a row's timecodes, even in black or a speed change. Just one semicolon is
  pointed out. The pull list warns that its counts may be wrong. Each event on a reel that's drop-frame
  when the record isn't counts as a fault of those rates, besides any other fault that it has.
- **Midnight.** A shot from hour 23 to hour 00 crosses it. Any other end before its start is a
  mistake, unless the shot plays in reverse, when either end may come first. Handles don't reach back
  before 00:00:00:00, but a shot that plays in reverse does. If one shot starts in the film's hour 23
  and any ends in its hour 00, those that start before noon are the next day's.

## The rules, and what's proved

The rules below are proved for every input. Their files are in site/src. Three things that they rely
on are only tested:

- **Reading what you typed.** That's finding a row's timecodes, reel and tracks, finding clip names,
  matching those and REEL, M2, AUD and FCM lines to their rows, telling which names mean black or a
  file, and reading the cards. The proofs are about the list as it was read. If it's misread, the page
  can say "No problems", give an exact total and let a card go back, and still be wrong. Limits, above,
  has the cases that are known.
- **Printing the answers.** That's the timecodes, ranges, line numbers and wording on the page and in
  the copies and downloads, and turning rows into CSV, except where a rule says what one contains.
- **The page itself.** That's all that it draws, saves and does, and that it hands the latest list,
  rate, handles, cards, ticks and "Picture only" to the proved code (session.stet).

Any other gap is under its rule.

- **No row vanishes.** Each line that counts as a row becomes a shot or a speed change, or is marked
  as unreadable. A reel has one name and one way of counting. (edl.stet, cuts.stet)
- **No speed change starts outside its shot.** One is set aside just when its timecode exists and is
  outside its row's source, if that can be measured. One that starts inside may play beyond the source,
  and those frames are kept. (timing.stet, cuts.stet)
- **All arithmetic is in whole frames, with end points excluded.** Two valid timecodes give the frames
  from the first up to the second. If they're out of order, they cross midnight, play in reverse or are
  a mistake, as above. At normal speed, a row's durations are flagged just when they differ.
  (timing.stet)
  - How far a speed change's durations may differ is only tested.
- **Drop-frame skips labels without losing frames.** At every rate, each tick of a timecode clock is
  one frame later, each frame of the day has a label, and no two labels share a frame. (timecode.stet)
- **A skipped label is flagged.** So is any other label that names no frame, in a row or its speed
  change, and no other label is. That goes by how the reel or the film is being counted. If its rows
  have semicolons and it's counted as non-drop, that's a problem. (timing.stet, findings.stet,
  report.stet)
  - A semicolon on an M2 line, or in the source of black, is only checked at a rate without drop-frame.
- **Gaps and overlaps are exact.** On every track in use, a frame is in a gap just when no shot is on
  it, and in an overlap just when two or more are. A row with a bad record timecode, or on no track,
  isn't on any frame. (lanes.stet, spans.stet)
- **"No problems" is said just when there's none of these** (findings.stet, report.stet, disputes.stet):
  - an unreadable row, a second title, or an AX row with no name
  - a bad timecode, durations that are flagged, or a speed change that's set aside
  - a first FCM line or a row's semicolon that contradicts the counting, or a reel that FCM lines count
    both ways
  - at 24, 25, 48 or 50 fps, any FCM line that says drop-frame, or any semicolon in a timecode
  - a gap in the picture, an overlap, or a transition that follows an empty stretch or is longer than
    its row
  - a transition that doesn't meet its event's shot. Spotting that is only tested, as are the number of
    problems and the notes.
- **The pull list has just the frames that its rows need,** where those can be measured. They're the
  frames that a row lists, plays at another speed or runs on for under a transition on its track, and
  their handles. Every row's reel is listed, apart from black. So is each frame that the monitor names,
  unless it's black or its row lists too few. (cuts.stet, footage.stet, reels.stet, playback.stet)
- **Footage that's used twice counts once.** No reel is listed twice. A reel's ranges never touch, its
  total is the number of different frames in them, and the total to keep is the sum of the reels'.
  (reels.stet, spans.stet, pull_sheet.stet)
  - The "Used again" column is only tested, as are each range's lines and stripes.
- **The total says "At least" just when there's one of these** (pull_sheet.stet):
  - an unreadable row, or an AX row that may need footage and has no name
  - a shot whose footage can't be measured, or whose source at normal speed is too short for its place
  - a transition that leaves it unclear which shot runs on, as above
  - a reel that FCM lines count both ways, or a speed change that's set aside
- **Drop-frame isn't counted at 24, 25, 48 or 50 fps without a warning.** At those rates, the pull list
  has one just when an FCM line says drop-frame, or there's a semicolon in the timecodes of a shot or of
  a speed change that's applied. (pull_sheet.stet)
- **Warnings go with the pull list.** Its copy and its download have that one, and say if it's
  incomplete or another rate is suggested, and how named files are told apart. The page copies and
  downloads nothing but a pull list or the cards' verdicts. (pull_sheet.stet, app.stet)
  - The claims in app.stet rely on Stet's experimental model of a page.
- **"Picture only" has just what the rows with picture need,** where that can be measured. It has no
  reel or frame that only a sound row needs, though a row with both runs on under a dissolve in the
  sound. Its warnings and note are the whole list's, and its copy and its download say that sound is
  left out. (pull_sheet.stet)
  - That they don't say so with the box clear is only tested.
- **A card is Keep just when one of its names matches a reel in the whole pull list,** with its sound,
  whatever is ticked. Any other card has just the reasons for Hold that apply, and can go back just when
  there's none. So none goes back while a row can't be read, while a reel has neither a card nor a tick,
  or while it matches a clip's name that was found in the list. A card's sum is that of its reels, with
  "At least" just when the total has it. A reel is marked as shared just when several cards match it.
  (cards.stet, verdicts.stet, card_sheet.stet)
  - Finding those names is only tested, as are the names and lines that a reason gives.
- **No reel is lost between the cards.** Each one in the pull list is under a card, or else on no card.
  The copy and the download name every reel, and every card with its verdict. Both have the pull list's
  warnings and note, and say that they're for this list alone. (verdicts.stet, card_sheet.stet)
  - Which card a reel is under in the copy is only tested, as are the reasons, sums and marks in both.
    So is that cards and ticks never change the check or the pull list.
- **A suggested rate has the fewest faults.** A rate's faults are the events with a label that it rules
  out or with durations that are flagged, a drop-frame setting that disagrees, and the events on
  drop-frame reels, as above. One is suggested just when there are faults and some rate halves them. Of
  rates that tie, one that agrees with the list about drop-frame comes first. (rates.stet)
  - Choosing the nearest of several that still tie is only tested.

The compiler checks that the page's code makes no request, and has no link or image that could carry
the list away (package.stet).

Nothing is proved about a call that panics or never ends. Overflows and indexes that the compiler can't
rule out are checked at run time.

Generated lists are written out as text, and a model that goes frame by frame checks their verdict,
total, copy and download. With one of five kinds of typo put in, they must lose no frame without a
warning. Others have unnamed files, FCM lines, stray M2 lines or gaps, and must get just the right
problems. Others have sound from the same reels, which must add nothing to "Picture only". Another
model checks the verdicts of generated cards and ticks. Headings, clip names, tables' cells, drop-frame
marks and rows that compete for an M2 line are generated too. The page tests read back its figures,
tables and drawings. Two use lists of 2,000 events, and one has 9,000 from one reel. All the test lists
were written for this project, and none came from a real editing system.

## The code

| Job | Files in site/src |
|-|-|
| Frames | timecode, spans |
| Reading a list | words, tracks, event, names, edl |
| Checking it | timing, cuts, disputes, lanes, footage, reels, rates, report |
| Judging the cards | cards, verdicts |
| Putting it in words | phrases, findings, explain, pull_sheet, card_sheet |
| The timeline's arithmetic | viewport, playback |
| The page's state | session, playhead, opening, colors |
| Views | app, and the rest, most with a style sheet beside them |

The page uses Stet's look, icons, data_table, code_view, uploads, gestures, tabs, menus, toasts and
tooltips. It leaves three parts that might have fitted. zoomable scales a picture both ways, where a
timeline has to stretch only in time. shortcuts is for commands that work across a page, and the
timeline's keys apply only while it has the focus. panes fill a window, and this page scrolls. The
cards go in a plain field and not code_view's, so that a card's long line of files wraps.
