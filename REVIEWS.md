# Reviews

Each review is of the commit that it names, and some of its findings have been fixed since. README.md
has the limits that hold today.

## 2027-01-09, of b8feef1

I read all the code, and tried about 45 lists in the page, with "Picture only" clear and ticked, and
many with cards. They had ties, comments that resemble clip names, odd tables and characters, midnight
and most of the README's limits. I also tried two tabs, reloads, five Undos at once, pasting over a
list, a file cut short, the download, paging, and the largest speed, dissolve and handles. Nothing
panicked. Opening 12,500 events, ticking the box and changing the rate twice took 13 s in all.

No list came from a real editing system. They're at 24 fps with no handles, unless one says otherwise.

### Bugs, worst first

**1. A comment that ends in "clip name" replaces a file's name, and its card can go back.**

    001 AX V C 10:00:00:00 10:00:02:00 01:00:00:00 01:00:02:00
    * Old clip name: C0009.MP4
    * FROM CLIP NAME: C0001.MP4

The cards are `SD 1: C0001.MP4` and `SD 2: C0009.MP4`.

- Right: the reel is AX C0001.MP4 and SD 1 is Keep, since "a row keeps the first FROM or TO CLIP NAME
  that's written for it".
- Seen: "No problems", and an exact total. The only reel is AX C0009.MP4, and SD 1 is "Can go back".
  `* PROXY CLIP NAME:` does the same.

**2. A speed change goes to the sound row above its picture row, and "Picture only" loses frames.**

    001 A001 A C 10:00:00:00 10:00:02:00 01:00:00:00 01:00:02:00
    001 A001 V C 10:00:00:00 10:00:02:00 01:00:00:00 01:00:02:00
    M2 A001 048.0 10:00:00:00

- Right: with the box ticked, 96 frames, up to 10:00:04:00, or else a warning. The ticket says that it
  "has every frame that the picture needs", and the README allows durations that aren't scaled.
- Seen: "No problems" and exactly 48 frames. With the two rows swapped, or the box clear, it's 96.

A dissolve into a speed change on the same frame loses footage from the whole pull list too:

    001 A001 V C     10:00:00:00 10:00:02:00 01:00:00:00 01:00:02:00
    002 A001 V C     10:00:02:00 10:00:02:00 01:00:02:00 01:00:02:00
    002 A001 V D 012 10:00:02:00 10:00:04:00 01:00:02:00 01:00:04:00
    M2 A001 048.0 10:00:02:00

- Right: 144 frames, up to 10:00:06:00, or else a warning. The M2 line fits line 3 as well as line 2,
  and "where there's doubt about footage, the page keeps more, or says that it doesn't know".
- Seen: "No problems" and exactly 96 frames. With `012.0`, and line 3's source ending at 10:00:03:00,
  only line 3 fits the speed, but it's flagged as "Source is 24 frames too short".

**3. In a table, a reel such as `Cam A Week 1` is cut to `Cam`, and taken for sound.**

    1,Cam A Week 1,10:00:00:00,10:00:02:00,01:00:00:00,01:00:02:00
    2,Cam A Week 2,10:00:00:00,10:00:02:00,01:00:02:00,01:00:04:00

- Right: two reels and 96 frames, with the box clear or ticked, as `Cam A Day 1` and `Cam A Day 2`
  give. "In a table with tabs, commas or bars, a reel's name is its whole cell."
- Seen: "No problems", one reel called Cam, and exactly 50 frames. With the box ticked it has no reels
  and 0 frames. `Cam A Wide 1` does the same. With tabs, `Cam B Week 1` and `Cam B Week 2` merge too.

**4. A page break or a zero-width space before a row makes another reel, so footage counts twice.**
Put a form feed (U+000C) before `002`:

    001 A001 V C 10:00:00:00 10:00:02:00 01:00:00:00 01:00:02:00
    002 A001 V C 10:00:00:00 10:00:02:00 01:00:02:00 01:00:04:00

- Right: one reel and 48 frames, since footage that's used twice counts once, or else a problem.
- Seen: "No problems", the reels A001 and "002 A001", and 96 frames. U+200B before a number, an em space
  after it, and the number `002A` also put the number in the reel's name.

**5. Small ones.**

| Input | Right | Seen |
|-|-|-|
| A two-second shot from A001 on `NONE C`, and then B001 on `NONE D 012`, as events 001 and 002 | A001 runs on to 60 frames, as NONE counts as picture, or else there's a warning | "No problems", and 48 frames |
| Rows on `A1` and `A11` at the same time | No overlap, or the row is unreadable, as one on `A10` is | "Overlap of 48 frames" |
| At 29.97 non-drop, a row with colons and `M2 A001 015.0 10:01:00;00` inside its source | A problem, as the README says of any timecode with a semicolon | "No problems" |
| `A001 23:59:58:00 00:00:00:00 01:00:00:00 01:00:02:00`, with handles of 12 | The range after midnight says "line 1" | It says "lines", with no number |

### For the owner to decide

These look deliberate, or the README names them, but each can hurt someone.

- **Reloading one tab can lose its list.** Paste a list, open an example in a second tab, and reload
  the first once the Undo has gone. It has the example, and her list is nowhere. Ticking "Picture only"
  in an old tab also saves its list over a newer one from a tab that's been closed.
- **Pasting over the whole list offers no Undo.** Ctrl+Z brings back the text, but not the ticks. The
  README reads as if Undo brought back both.
- **A second FROM CLIP NAME is dropped without a note.** Take `001 AX V C …` and `001 AX A C …`, followed
  by FROM lines for C0001.MP4 and then ZOOM0001.WAV. Both rows are C0001.MP4, there are "No problems",
  and the card with the sound can go back.
- **Three limits are wider than the README says.** Each of these gave "No problems", an exact total, and
  "Can go back" for a card that's needed.
  - A struck-out row's clip name also replaces a name at the end of the row above. It names an unnamed
    AX row too, which then holds no card.
  - A first row that has run onto the end of an FCM line vanishes, as one on a `*` line does.
  - A row whose timecodes have no separators isn't even noted if it's quoted, as in
    `> B001 11000000 11000200 01000200 01000400`.
- **The limits that I tried are as the README gives them.** A needed card was "Can go back" after a
  struck-out row's name below a REEL line, a last row without separators, a last row on a `*` line, and
  two files with one name that's typed for just one card. Should a line that has four timecodes but
  isn't a row, or one that's ignored, hold the cards? `Card A`, `101,V` and Black gave the wrong reels,
  but their cards were held. 059.9 kept 3,594 frames, and a row above the FCM line hid a skipped label.
- **A table's other columns can be taken for the reel.** A scene and then a reel, as in `12A`, `A1`, is
  the reel 12A on sound 1, which "Picture only" leaves out. A row that begins `,V,` is a reel called V.
- **"Picture only" can have frames that only the sound needs.** A row with both runs on under a dissolve
  that's only in the sound, which added 12 frames.
- **The download writes the reel 007 as `'007`,** so a program that reads it won't find that reel.

## 2027-01-09, a second review, of f532eaa

The code is the same as above, and none of those findings is repeated here. I ran the released page in
Chromium, and looked at the rate advice, drop-frame reels, tables with other columns, file encodings,
and long lists from one reel. That was about 70 lists, none from a real editing system. They're at 24
fps with no handles, unless one says otherwise. `⇥` is a tab.

I found nothing wrong with the timeline's keys, playing, the monitor across midnight and in reverse,
the links to lines, 301 problems at once, a list that shrinks while a later page is shown, typing in
the middle of the cards, full storage, or the layout on a phone.

### Bugs, worst first

**1. One skipped label on a drop-frame reel gets the advice "25 fps", and taking it hides the label.**
Choose 29.97 / 30 non-drop:

    FCM: NON-DROP FRAME
    001 B001 V C 11:00:00:00 11:00:02:00 01:00:00:00 01:00:02:00
    FCM: DROP FRAME
    002 A001 V C 10:01:00:00 10:01:02:00 01:00:02:00 01:00:04:00

- Right: the skipped label, and no advice. 25 fps has no drop-frame, so line 3 rules it out, and the
  README counts "a drop-frame setting that disagrees" as a rate's fault.
- Seen: the label is flagged, but "This looks like 25 fps. … At 25 fps, nothing speaks against it."
  After "Switch to 25 fps" there are "No problems" and exactly 100 frames, and the copy has no warning.
  B001 has gone from 60 frames to 50, and A001's range starts on a label that its card doesn't have.

Semicolons on the source don't count against a rate either. At 24 fps:

    001 A001 V C 10:00:00;00 10:00:02;00 01:00:00:00 01:00:02:00

- Right: a rate that has drop-frame is suggested, or the pull list has a warning. At 29.97 it's 60 frames.
- Seen: The check says "10:00:00;00 is written as drop-frame", while Which rate? says that 24 "Fits"
  and "nothing speaks against it". The copy has exactly 48 frames, and no warning.

**2. A tabbed table's reel is cut short, so reels merge or "Picture only" loses them.** It happens when
the name has a comma, and when a start and its end share a cell.

    1⇥Interview, A⇥10:00:00:00⇥10:00:02:00⇥01:00:00:00⇥01:00:02:00
    2⇥Interview, A⇥10:00:02:00⇥10:00:04:00⇥01:00:02:00⇥01:00:04:00

    Cam A⇥10:00:00:00 - 10:00:02:00⇥01:00:00:00 - 01:00:02:00
    Cam A⇥10:00:02:00 - 10:00:04:00⇥01:00:02:00 - 01:00:04:00

- Right: each list has 96 frames of picture. "In a table with tabs, commas or bars, a reel's name is its
  whole cell", and the Limits give tabs as the cure for a name like `Card A`.
- Seen: "No problems", and the reels Interview and Cam, on sound 1. With the box ticked, each list has
  no reels and 0 frames. With it clear, `12, Main` and `13, Main` are one reel called Main, which keeps
  48 frames of 96 when their timecodes are the same.

**3. A table's notes become part of the reel's name, so footage counts twice, or not at all.**

    1,AX,V,C,10:00:00:00,10:00:02:00,01:00:00:00,01:00:02:00,shot.mov,good
    2,AX,V,C,10:00:00:00,10:00:02:00,01:00:02:00,01:00:04:00,shot.mov,soft focus

- Right: one file and 48 frames, since footage that's used twice counts once, or else a problem.
- Seen: "No problems", the reels "AX shot.mov good" and "AX shot.mov soft focus", and 96 frames. The
  card `SD 1: shot.mov` matches neither, and is Hold where it should be Keep.
- If both rows end in `,,approved`, with the name's cell empty, they're one file called "AX approved".
  That's "No problems" and exactly 48 frames, where unnamed AX rows should give "At least".
- Rows that begin `1,A001,Wide,V,C` and `2,A001,Close,V,C` are the reels "A001 Wide" and "A001 Close",
  with "No problems" and 96 frames.

**4. A long list from one reel crashes the tab, and then the page can't be opened again.** Take 4,500
two-second shots from A001, two seconds apart on the reel and end to end in the film. Give each a `V`
row and an `AA` row with the same timecodes, and open the file, which is 560 KB.

- Right: it opens in a second or two. The same 9,000 rows from 100 reels took 1.3 s, and the page
  accepts files of 10 MB.
- Seen: Chromium's tab crashed. The list had been saved over the earlier one, so a reload and a new tab
  crashed too, and there was no way to reach "New list" or Undo.
- Shorter ones open, slowly. 1,000 such shots took 2 s and 0.8 GB. 2,000 took 7 s and up to 3.2 GB, and
  6 s to change the handles. 3,500 took 22 s. Without the sound rows, 1,000 took 0.3 s and 20 MB.

**5. Small ones.**

| Input | Right | Seen |
|-|-|-|
| A file in Shift JIS, with two AX rows that have the same source and the clip names カ and ニ. So too 山 and 榻 in GBK | Two reels and 96 frames. The README says only that names "may show the wrong letters" | "No problems", one reel and 48 frames |
| `001 A001 NONE C …`, then a struck-out `* 002 MUSIC NONE C …` and its `AUD 3` | A001 is still picture, or there's a note | "No problems", and 0 frames with "Picture only" |
| A file in UTF-16 with no byte order mark | It's read, as the README says of UTF-16 | Every row is unreadable |
| An AX dissolve in one row, with FROM CLIP NAME `a` and then TO CLIP NAME `b` | Line by line says that only `b` names it | Both are "The name of the clip on line 3" |

### For the owner to decide

- **Should a card that lists a file be kept when that file's row has a reel?** Take `002 A001 V C …` with
  `* FROM CLIP NAME: C0002.MP4`, and the cards `A001` and `SD 2: C0002.MP4`. SD 2 is "Can go back", with
  "This list needs nothing on it", since only AX rows go by their clip names.
- **Two files on one reel merge when their timecodes are the same,** as they are from a camera that
  starts each file at 00:00:00:00. C0001.MP4 and C0002.MP4 on A001 gave exactly 48 frames of 96, with no
  note. Two AX rows with one clip name also merge when their `* SOURCE FILE:` lines differ, though
  those get the note about AX files.
- **One row's semicolons can hide another's skipped label.** At 29.97 drop-frame, under `FCM: DROP FRAME`,
  A001's `10:01:00:00` is flagged. Add a row from A001 that has semicolons only in its record, and there
  are "No problems". The whole reel has become non-drop, and The check doesn't say so.
- **A fast shot runs on at normal speed if its dissolve has the usual empty row, with no M2 of its own.**
  A shot at 048.0 kept 12 more frames under `D 012`, and 24 without that row. The first example is
  written this way.
- **A few real mistakes silence the rate warning.** A list with `FCM: DROP FRAME` and two sources that
  are too long was left at 24 fps. The check pointed out the FCM line, but there was no advice, and the
  pull list had an exact total and no warning.
- **A last row whose reel is `Title: End card` is taken for the list's title.** Its footage is left out,
  with "No problems" and no note.
- **Pasting one timecode outside a field replaces the whole list,** as does pasting part of a copied
  pull list. Undo is offered for ten seconds.
