# Reviews

## 2027-01-09, of b8feef1

I read all the code, and tried about 45 lists in the page, with "Picture only" clear and ticked, and
many with cards. They had ties, comments that resemble clip names, odd tables and characters, midnight
and most of the README's limits. I also tried two tabs, reloads, five Undos at once, pasting over a
list, a file cut short, the download, paging, and the largest speed, dissolve and handles. Nothing
panicked. Opening 12,500 events, ticking the box and changing the rate twice took 13 s in all.

No list came from a real editing system. They're at 24 fps with no handles, unless one says otherwise.

### Bugs, worst first

**1. A comment that ends in "clip name" replaces a file's name, and its card can go back.**

    001 AX V C 10:00:00:00 10:00:02:00 01:00:00:00 01:00:02:00
    * Old clip name: C0009.MP4
    * FROM CLIP NAME: C0001.MP4

The cards are `SD 1: C0001.MP4` and `SD 2: C0009.MP4`.

- Right: the reel is AX C0001.MP4 and SD 1 is Keep, since "a row keeps the first FROM or TO CLIP NAME
  that's written for it".
- Seen: "No problems", and an exact total. The only reel is AX C0009.MP4, and SD 1 is "Can go back".
  `* PROXY CLIP NAME:` does the same.

**2. A speed change goes to the sound row above its picture row, and "Picture only" loses frames.**

    001 A001 A C 10:00:00:00 10:00:02:00 01:00:00:00 01:00:02:00
    001 A001 V C 10:00:00:00 10:00:02:00 01:00:00:00 01:00:02:00
    M2 A001 048.0 10:00:00:00

- Right: with the box ticked, 96 frames, up to 10:00:04:00, or else a warning. The ticket says that it
  "has every frame that the picture needs", and the README allows durations that aren't scaled.
- Seen: "No problems" and exactly 48 frames. With the two rows swapped, or the box clear, it's 96.

A dissolve into a speed change on the same frame loses footage from the whole pull list too:

    001 A001 V C     10:00:00:00 10:00:02:00 01:00:00:00 01:00:02:00
    002 A001 V C     10:00:02:00 10:00:02:00 01:00:02:00 01:00:02:00
    002 A001 V D 012 10:00:02:00 10:00:04:00 01:00:02:00 01:00:04:00
    M2 A001 048.0 10:00:02:00

- Right: 144 frames, up to 10:00:06:00, or else a warning. The M2 line fits line 3 as well as line 2,
  and "where there's doubt about footage, the page keeps more, or says that it doesn't know".
- Seen: "No problems" and exactly 96 frames. With `012.0`, and line 3's source ending at 10:00:03:00,
  only line 3 fits the speed, but it's flagged as "Source is 24 frames too short".

**3. In a table, a reel such as `Cam A Week 1` is cut to `Cam`, and taken for sound.**

    1,Cam A Week 1,10:00:00:00,10:00:02:00,01:00:00:00,01:00:02:00
    2,Cam A Week 2,10:00:00:00,10:00:02:00,01:00:02:00,01:00:04:00

- Right: two reels and 96 frames, with the box clear or ticked, as `Cam A Day 1` and `Cam A Day 2`
  give. "In a table with tabs, commas or bars, a reel's name is its whole cell."
- Seen: "No problems", one reel called Cam, and exactly 50 frames. With the box ticked it has no reels
  and 0 frames. `Cam A Wide 1` does the same. With tabs, `Cam B Week 1` and `Cam B Week 2` merge too.

**4. A page break or a zero-width space before a row makes another reel, so footage counts twice.**
Put a form feed (U+000C) before `002`:

    001 A001 V C 10:00:00:00 10:00:02:00 01:00:00:00 01:00:02:00
    002 A001 V C 10:00:00:00 10:00:02:00 01:00:02:00 01:00:04:00

- Right: one reel and 48 frames, since footage that's used twice counts once, or else a problem.
- Seen: "No problems", the reels A001 and "002 A001", and 96 frames. U+200B before a number, an em space
  after it, and the number `002A` also put the number in the reel's name.

**5. Small ones.**

| Input | Right | Seen |
|-|-|-|
| A two-second shot from A001 on `NONE C`, and then B001 on `NONE D 012`, as events 001 and 002 | A001 runs on to 60 frames, as NONE counts as picture, or else there's a warning | "No problems", and 48 frames |
| Rows on `A1` and `A11` at the same time | No overlap, or the row is unreadable, as one on `A10` is | "Overlap of 48 frames" |
| At 29.97 non-drop, a row with colons and `M2 A001 015.0 10:01:00;00` inside its source | A problem, as the README says of any timecode with a semicolon | "No problems" |
| `A001 23:59:58:00 00:00:00:00 01:00:00:00 01:00:02:00`, with handles of 12 | The range after midnight says "line 1" | It says "lines", with no number |

### For the owner to decide

These look deliberate, or the README names them, but each can hurt someone.

- **Reloading one tab can lose its list.** Paste a list, open an example in a second tab, and reload
  the first once the Undo has gone. It has the example, and her list is nowhere. Ticking "Picture only"
  in an old tab also saves its list over a newer one from a tab that's been closed.
- **Pasting over the whole list offers no Undo.** Ctrl+Z brings back the text, but not the ticks. The
  README reads as if Undo brought back both.
- **A second FROM CLIP NAME is dropped without a note.** Take `001 AX V C …` and `001 AX A C …`, followed
  by FROM lines for C0001.MP4 and then ZOOM0001.WAV. Both rows are C0001.MP4, there are "No problems",
  and the card with the sound can go back.
- **Three limits are wider than the README says.** Each of these gave "No problems", an exact total, and
  "Can go back" for a card that's needed.
  - A struck-out row's clip name also replaces a name at the end of the row above. It names an unnamed
    AX row too, which then holds no card.
  - A first row that has run onto the end of an FCM line vanishes, as one on a `*` line does.
  - A row whose timecodes have no separators isn't even noted if it's quoted, as in
    `> B001 11000000 11000200 01000200 01000400`.
- **The limits that I tried are as the README gives them.** A needed card was "Can go back" after a
  struck-out row's name below a REEL line, a last row without separators, a last row on a `*` line, and
  two files with one name that's typed for just one card. Should a line that has four timecodes but
  isn't a row, or one that's ignored, hold the cards? `Card A`, `101,V` and Black gave the wrong reels,
  but their cards were held. 059.9 kept 3,594 frames, and a row above the FCM line hid a skipped label.
- **A table's other columns can be taken for the reel.** A scene and then a reel, as in `12A`, `A1`, is
  the reel 12A on sound 1, which "Picture only" leaves out. A row that begins `,V,` is a reel called V.
- **"Picture only" can have frames that only the sound needs.** A row with both runs on under a dissolve
  that's only in the sound, which added 12 frames.
- **The download writes the reel 007 as `'007`,** so a program that reads it won't find that reel.
