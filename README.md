# Edit List Decoder

Before rented cameras and their cards go back, someone has to know which footage the cut relies on.
This web page reads a film's edit decision list, checks its timecodes frame by frame, and says what to
keep from each card. It has no server, and the list never leaves the browser. It's written in Stet,
whose pages are experimental, and it has only been tried in Chromium.

## Try it

Run `stet run --watch`, which needs Node 22.15 or later, and open http://127.0.0.1:8080. Leave the frame
rate at 23.976 / 24 fps, press **New list**, and paste this list. Each row has a number, a reel, a track
and a transition. Then come the shot's start and end on the reel, and its start and end in the film.

```
TITLE: Harbor
001 A001 V C 10:00:00:00 10:00:04:00 01:00:00:00 01:00:04:00
002 B001 V C 11:00:00:00 11:00:02:00 01:00:04:00 01:00:06:00
* FROM CLIP NAME: C0007.MP4
003 A001 V C 10:00:03:00 10:00:05:00 01:00:06:00 01:00:08:00
```

The check says "No problems". Below the timeline, **Footage to keep** has the pull list, and **Copy**
gives you this. Both of A001's shots use the second from 10:00:03:00, and it counts only once.

```
Footage to keep for Harbor
Counted at 23.976 / 24 fps, with no handles. End points are excluded.

A001: 120 frames
  10:00:00:00 to 10:00:05:00  120 frames

B001: 48 frames
  11:00:00:00 to 11:00:02:00  48 frames
```

Now open **Cards**, and paste the cards that you have in hand.

```
A001
A002
B001
SD 1: C0007.MP4
```

Each card gets a verdict, and **Copy** gives you these. SD 1 is held for you to look at, since the list
names a file that's on it.

```
Cards for Harbor
Counted at 23.976 / 24 fps, with no handles. End points are excluded.
Note: These verdicts are for this list alone. Another cut may need other cards.

A001: Keep
  1 reel · 120 frames
  A001: 120 frames
    10:00:00:00 to 10:00:05:00  120 frames

A002: Can go back

B001: Keep
  1 reel · 48 frames
  B001: 48 frames
    11:00:00:00 to 11:00:02:00  48 frames

SD 1: Hold
  The list names C0007.MP4 on line 4.
```

## What's proved, and what's only tested

The proofs are about the list as it was read. **Reading it is only tested,** from its timecodes, reels
and tracks to its clip names and which row each note belongs to. So is reading the cards. If something is
misread, the page can say "No problems", give an exact total and let a card go back, and still be wrong.
The reference gives the known cases as limits.

**Printing the answers is only tested** too, except where a rule below says what a copy or a download
contains. So is **the page itself:** all that it draws, saves and does, and that it hands your latest
list and choices to the proved code.

These rules are proved for every input.

| What's proved | What's only tested | Where |
|-|-|-|
| No row vanishes. Each becomes a shot or a speed change, or is marked as unreadable. A reel has one name and one way of counting. | | edl, settling, cuts |
| Two valid timecodes give the whole frames from the first up to the second. At normal speed, a row's durations are flagged just when they differ. | How far a speed change's durations may differ. | timing |
| Drop-frame skips labels without losing frames. At every rate, each tick of the clock is one frame later, and each frame of the day has one label. | | timecode |
| A label in a row or its speed change is flagged just when it names no frame, as its reel or the film is being counted. | | timing, findings |
| A speed change is set aside just when its timecode exists and is outside its row's source, if that can be measured. | | timing, cuts |
| On every track in use, a frame is in a gap just when no shot is on it, and in an overlap just when two or more are. | | lanes, spans |
| "No problems" is said just when the list has none of those under [The check](#the-check). | Spotting a transition that doesn't meet its event's shot, the number of problems, and the notes. | report, findings, semicolons, transitions, disputes |
| The pull list has every reel but black, with just the frames that its rows need, where those can be measured. It has each frame that the monitor names, unless that's black or its row lists too few. | | footage, reels, cuts, playback |
| Footage that's used twice counts once. No reel is listed twice, and its ranges never touch. Its total is the number of different frames in them, and the total to keep is the sum of the reels'. | "Used again", and each range's lines and stripes. | reels, spans, sheets |
| The total says "At least" just when the pull list is [incomplete](#the-pull-list). | | doubts, sheets |
| Each warning and note is chosen just when it applies, and is in the copies and the downloads. The page copies and downloads nothing but a pull list or the verdicts, going by Stet's experimental model of a page. | That a copy or a download has no others. | notices, doubts, pull_sheet, card_sheet, app |
| "Picture only" has just what the rows with picture need, where that can be measured. | | sheets |
| A card gets the verdict and the reasons that [Cards](#cards) gives. So none goes back while the pull list needs it, a row can't be read, a reel has neither a card nor a tick, or it matches a clip's name that was found. Its sum is that of its reels, and a reel is marked as shared just when several cards match it. | The names and lines that a reason gives, and that cards and ticks never change the check or the pull list. | cards, verdicts, card_sheet |
| Each reel is under a card or on no card. The cards' copy and download name every reel, and every card with its verdict. | Which card a reel is under in the copy, and the reasons, sums and marks in both. | verdicts, card_sheet |
| A rate is suggested just when the [rule for that](#frame-rates) says so, and it has the fewest faults. Of rates that tie, it agrees with the list about drop-frame if one does. | Choosing the nearest of several that still tie. | rates |

The compiler also checks that the page makes no request, and has no link or image that could carry the
list away (package.stet). Nothing is proved about a call that panics or never ends. Overflows and indexes
that the compiler can't rule out are checked at run time.

The tests generate lists, typos, tables, names and cards, and compare the answers with slow models. The
page's tests read back its figures, tables and drawings, with lists of up to 9,000 events, and one runs
the example above. No test list came from a real editing system.

## Reference

Where there's doubt about footage, the page keeps more, or says that it doesn't know. The exceptions are
in the tables of limits, each under its subject. The page may say "No problems" and give an exact total
in spite of any of them, and one that loses footage may let a card go back.

### The page

Paste a list, drop a file of up to 10 MB on the page, or open an example. A file is read as UTF-8, as
UTF-16 if it has a byte order mark, or else as Latin-1.

- **The check** lists the problems. Press one to see it on the timeline, or its line number to mend it.
- **The timeline** draws the cuts in order, and its monitor names the source frame at the playhead. Drag
  to scrub. ← and → step a frame, or a second with Shift, ↑ and ↓ go from edit to edit, Space plays, and
  + and − zoom, as does Ctrl with the wheel.
- **Footage to keep** and **Cards** can each be copied or downloaded. With an empty list, Cards is the
  only tab.
- **Line by line** explains every line, and **Which rate?** has the evidence for each frame rate.

The browser saves the latest list, rate, handles, cards, ticks and "Picture only". Until it's reloaded,
each of its tabs has its own, apart from the cards, which they share. Replacing your list clears the
ticks, and for ten seconds Undo brings them back with their list.

| Limit | Risk | What to do |
|-|-|-|
| The browser saves one list, from the tab that changed last, even if only a box was ticked. Reloading another tab replaces its list with that one. | Loses your list | Work in one tab, and keep the list's file. |
| Pasting outside a field replaces the list, even with one timecode or part of a pull list. | Loses your list | Press Undo within ten seconds. |
| Pasting over the whole field offers no Undo. | Loses your list | Ctrl+Z brings back the text, but not the ticks. |
| A file in another encoding may show the wrong names, and Shift JIS or GBK can make two names into one. UTF-16 with no byte order mark can't be read. | Loses footage | Save it as UTF-8. |

### Rows and reels

The page reads CMX 3600, and plain tables whose rows have a reel and four timecodes. A line is a row if
it has something like a timecode, unless it begins with `*`, `#`, `SPLIT:`, `TITLE:` or `FCM:`. A whole
row that begins like `#12` or `#N/A` is flagged as unreadable. An e-mail's `>` marks are passed over, so
quoted rows count. A `REEL AX IS CLIP` line is only a row if it has four timecodes.

Each name is one reel, whatever its capitals. BL, BLK and BLACK are black, and need no footage. A reel or
a clip can be named by its date, as in `2026.01.04.A`, unless that's written just as a timecode is, like
`26.01.04.01`.

In a table with tabs, commas or bars, a reel's name is its whole cell, even if each start shares a cell
with its end. Where tabs or bars divide a row's columns, a comma is part of its cell. Between commas, a
quoted name loses its own.

| Limit | Risk | What to do |
|-|-|-|
| With only spaces between columns, or between all four timecodes, `Card A` before them is the reel Card on sound 1. | Loses footage | Divide the columns with tabs or commas, or write `Card_A`. |
| A cell that ends just as a CMX row's columns do, such as `Cam A C` or `Cam A D 1`, is read as those if it's next to the timecodes. Between commas or bars, that takes a V or a number at its start. | Loses footage | Put a column of tracks after it. |
| A table's other columns can be taken for the reel. `101,V` and `,V` are a reel called V, and a scene and a reel such as `12A,A1` are the reel 12A on sound 1. | Loses footage | Begin each row with its number and its reel, as in `1,101,V`. |
| A row whose timecodes have no separators may only be noted as ignored, or not at all if it's quoted with `>`. | Loses footage | Put the colons in. |
| A row that has run onto the end of a `*`, TITLE or FCM line vanishes. So does one that begins with a reel such as `Title: End card`, if the list has no title. | Loses footage | Compare the number of events with your editing system's. Put the row on its own line, with its number first. |
| A card that's really called Black, BLK or BL needs no footage, though the Cards tab holds it. | Loses footage | Rename it in the list, as in `Black_1`. |
| A table's notes become part of a reel's name, if they come between it and its tracks or beside an AX row's name. | Counts footage twice | Delete the column. |
| So does an event's number, if it's like `002A` or is next to a page break or an unusual space. | Counts footage twice | Look for numbers in the reels' names, and retype them. |
| Each digit of a track is a sound channel, so A11 is A1, A12 is A1 and A2, and A10 can't be read. | Shows a false overlap | Use channels 1 to 9. |

### Clip names and files

A clip is named at the end of its row, or by a `*` line with one of four headings: FROM CLIP NAME, TO
CLIP NAME, KEY CLIP NAME or plain CLIP NAME. Any other heading is a comment. A row keeps the first name
that's written for it, though a dissolve on a row by itself takes a TO name over a FROM name.

A line such as `REEL AX IS CLIP C0001.MP4` names the AX row just above it, unless that row gets a name
another way. A name that's written below a later cut, or a later key's background, doesn't replace it.
Below any other row, even one that's struck out, a REEL line is a comment, as `EFFECTS NAME IS …` is.

AX stands for any file that has no reel, so each named clip on AX is its own reel, such as AX C0001.MP4.
If there's one, the pull list notes that files are told apart by name alone. AX rows that need footage
and have no name are listed together as AX.

| Limit | Risk | What to do |
|-|-|-|
| Two cards' files with the same name, such as C0001.MP4, are one AX reel. | Loses footage | Put the card in each clip's name, or give each card a reel. |
| Two files on one reel share any timecodes that they have in common, whatever their clip names or SOURCE FILE lines say. | Loses footage | Give each file its own reel, or its own name on AX. |
| An AX row can get the wrong name. One that a struck-out row left behind replaces a name from a REEL line or the row's end, or names a row that had none. Rows with the same number can take or replace each other's names. The card with the lost name is held. | Loses footage | When you strike out a row, delete its notes. Give each cut and each dissolve its own event number, with its names just below it. |
| A column of notes beside an empty name names an AX row, so different files merge. | Loses footage | Delete the column. |

### Timecodes

All arithmetic is in whole frames, and an end is the first frame that isn't used. A timecode that can't
exist is flagged, and that side of its row isn't counted. If a row's durations differ, it's flagged, and
its source is kept as it's written.

A shot from hour 23 to hour 00 crosses midnight. Any other end before its start is a mistake, unless the
shot plays in reverse, when either end may come first. If one shot starts in the film's hour 23 and any
ends in its hour 00, those that start before noon are the next day's.

### Frame rates

23.976 and 24 count alike, so they're one choice, as are the other such pairs. The page never switches
rate by itself, but it suggests another if this one has faults and that one has at most half as many.

A rate has a fault for each event with a label that it rules out or with durations that are flagged, and
one if it disagrees with the list about drop-frame. If it has no drop-frame, each event on a reel that's
drop-frame when the record isn't adds another. Of rates that tie, one that agrees with the list about
drop-frame comes first, and then the nearest.

### Drop-frame

Drop-frame skips labels and never frames, so a skipped label is a timecode that can't exist. A list can
mix it with non-drop. The first FCM line is about the record. A later one, or semicolons on just one side
of a row, sets how that row's reel is counted. These are problems:

- The first FCM line contradicts the rate.
- A source or a record has a semicolon, but is being counted as non-drop. Just one is pointed out, and
  black's source doesn't count.
- A reel other than black has rows under both kinds of FCM line, whatever their semicolons.

24, 25, 48 and 50 fps have no drop-frame. There, any FCM line that says drop-frame is a problem, and so
is any semicolon, even in black or in a speed change that's applied. The pull list then warns that its
counts may be wrong.

| Limit | Risk | What to do |
|-|-|-|
| A row above every FCM line is under neither kind, so a later FCM line can change how its reel is counted. | Hides a skipped label | Put an FCM line above the first row. |
| A row that has semicolons only in its record makes its whole reel non-drop, though an FCM line says drop-frame. | Hides a skipped label | Write all of a drop-frame reel's timecodes with semicolons. |
| At 29.97 or 59.94, a semicolon on an M2 line isn't checked. | Hides a skipped label | Put semicolons in its row's source too. |
| At 29.97 or 59.94, drop-frame that's counted as non-drop is a problem in The check, but the pull list may have no warning. A few real mistakes can silence the advice about any rate. | Hides a skipped label | Clear The check before you send a pull list. |

### Transitions

A dissolve or a wipe leaves the shot that ends where it starts. That shot runs on for the transition's
length, so those frames are kept, and an AUD line's channels go to both. With no earlier row on its
track, a transition comes up from nothing, and one of no frames is a cut. It gets the first of these
problems that applies:

1. It doesn't meet the shot above that has its event's number.
2. It follows an empty stretch of one of its tracks, and no row, even of black, ends where it starts.
   That goes even if only black came before the gap.
3. It's longer than its own row in the film. This changes no footage.

The first two leave it unclear which shot runs on. So does a row on its track that can't be placed, or
starting inside a shot that ends before the transition does.

| Limit | Risk | What to do |
|-|-|-|
| A row on NONE doesn't run on under a dissolve. | Loses footage | Write its tracks, such as V. |

### Speed changes

An M2 line keeps both the range that its row lists and the frames that it plays. The row's durations may
differ from the speed by rounding, or be equal, since not every system scales them.

In an event of several rows, the line goes to the row above it, from its reel, whose source is nearest
to its timecode. Rows that start on one reel and frame take their lines in order. If there are more of
them than lines, rows with a length in the film come before empty ones, and then picture before sound.

A speed change that starts outside its row's source, counting both ends as inside, is set aside. That's
a problem on its own line, and the row is read as it would be without it.

| Limit | Risk | What to do |
|-|-|-|
| A speed is taken as it's written. At 059.9 on 29.97, a minute keeps 3,594 frames and not 3,600, unless its row lists them. | Loses footage | Write 060.0, or add handles. |
| When rows start on one reel and frame, and some have no M2 line, the list can't say whose the speed is. One that's meant for the sound or the empty row goes to another. | Loses footage | Give each of those rows an M2 line, in their order, even at normal speed. |
| A fast shot runs on at normal speed, if the empty row of its dissolve has no M2 line. | Loses footage | Give that row one, or add handles. |

### The check

These are all the problems that it finds:

- a row that can't be read, a second title, or AX rows with no name, which are one problem together
- a timecode that can't exist, an end before its start, or durations that are flagged
- a gap in the picture, or an overlap on any track
- those above, under Drop-frame, Transitions and Speed changes

Gaps are looked for between the first frame on any track and the last. An empty sound track is only noted
as silence, and a key has a track of its own. A row with a bad record timecode, or on no track, isn't on
any frame.

### The pull list

Each reel has the merged ranges that its rows list, play or run on for. Handles add spare frames on each
side of a shot. They don't reach back before 00:00:00:00, though a shot that plays in reverse does.

The pull list is incomplete if it has any of these. It then warns you, and its total says "At least".

- a row that can't be read, or an AX row that may need footage and has no name
- a shot whose footage can't be measured, or whose source at normal speed is too short for its place
- a transition that leaves it unclear which shot runs on
- a reel that FCM lines count both ways, or a speed change that's set aside

It also warns you when another rate is suggested. Its warnings and notes go with its copy and its
download.

| Limit | Risk | What to do |
|-|-|-|
| The download writes the reel 007 as `'007`, so a program that reads it won't find that reel. | Loses footage | Take the mark off. |

### Picture only

This box in Footage to keep starts clear, and stays as you set it when the list is edited or replaced.
Tick it, and the pull list leaves out the rows that have only sound, and any reel that has no other
rows. The tab, its copy and its download then say "Picture only. Sound is left out." The reels and the
total at the top follow it, and nothing else on the page does. So "At least" and the warnings are still
the whole list's, and a card that's needed only for its sound is still kept.

A key on V counts as picture, as does a row that names no track, or says NONE and gets no channel from an
AUD line. A row with picture keeps all of its footage, even its run-on under a transition that's only in
the sound. With no reel left, the tab says that the list needs no picture, unless a row can't be read,
and there's nothing to copy or download.

| Limit | Risk | What to do |
|-|-|-|
| A row that's misread as sound is left out. Rows and reels has those cases, and a struck-out row's AUD line also makes sound of a row on NONE above it. | Loses footage | Write its tracks, such as V. |

### Cards

Type one card on each line. A colon may follow, and then reels or files that are on it, divided by commas.
Capitals, blank lines and spare spaces don't count, and lines with the same card are one card. A line
whose card's name is missing or has a comma is pointed out, and gives no card.

A card's own name, and each name after its colon, matches the reel with that name. An AX file goes by its
clip name, with or without the AX. A name that ends in a digit also matches names that go on with anything
but a digit, so A001 matches A001C003 and not A0012. A reel that several cards match is on each, marked as
shared. The other reels are under "On no card", where you can tick them as Elsewhere. A tick never takes a
reel off a card, and it outlasts an edit to the list.

| Verdict | When |
|-|-|
| Keep | A reel in the pull list is on it, even one with 0 frames. Its sum has the handles, and says "At least" whenever the total does. |
| Hold | Otherwise, for each of these that applies: the list has no events, a row can't be read, the picture has a gap, AX rows have no name, a reel on no card isn't ticked, the card matches a reel that's read as black, or it matches a clip's name that's written in the list. |
| Can go back | Otherwise. Other problems hold no card. |

A clip's name holds its card even if its row has a reel, or no row keeps it, and ticks don't lift that.
Here a heading or any REEL line counts with or without a `*`, and so does each cell at the end of a row
that can be read. The reason gives the name and its line.

The tab, its copy and its download have the pull list's warnings and note, and a reminder that the
verdicts are for this list alone.

| Limit | Risk | What to do |
|-|-|-|
| A card is known only by the names that you give it, and a name that has a comma can't be given. | Loses footage | Read "On no card" before you tick it all. Take the comma out of the name in the list. |

## The code

`stet test` runs the tests, which need Chromium, and `stet prove` checks the proofs. `stet release` writes
the site to site/dist. A file's tests are beside it, with the same name.

| Job | Files in site/src |
|-|-|
| Frames | timecode, spans |
| Reading a row | words, cells, tracks, codes, event, rows |
| Reading a list | edl, names, speeds, settling, name_keys |
| Checking it | timing, cuts, transitions, semicolons, disputes, lanes, rates, report |
| The pull list | footage, reels, doubts, sheets |
| Judging the cards | cards, verdicts |
| Putting it in words | phrases, findings, explain, notices |
| Copies and downloads | exports, pull_sheet, card_sheet |
| The timeline's arithmetic | viewport, playback |
| The page's state | session, playhead, opening, colors, examples |
| Views | app, and the rest, most with a style sheet beside them |
| What the tests share | helpers, page_helpers, film_model |

The page uses Stet's look, icons, data_table, code_view, uploads, gestures, tabs, menus, toasts and
tooltips. It leaves three parts that might have fitted. zoomable scales a picture both ways, where a
timeline has to stretch only in time. shortcuts is for commands that work across a page, and the
timeline's keys apply only while it has the focus. panes fill a window, and this page scrolls. The
cards go in a plain field and not code_view's, so that a card's long line of files wraps.
