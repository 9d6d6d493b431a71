test "every kind of line is explained" {
  list = edl.read("""
    TITLE: Demo
    FCM: NON-DROP FRAME
    1 BL V C     00:00:00:00 00:00:00:00 01:00:00:00 01:00:00:00
    1 A  V D 012 10:00:00:00 10:00:01:00 01:00:00:00 01:00:02:00
    M2 A -012.5 10:00:00:24
    * TO CLIP NAME: Wide
    2 B  B W001 005 11:00:00:00 11:00:01:00 01:00:02:00 01:00:03:01
    AUD 3
    3 T  V K     00:00:00:00 00:00:00:01 01:00:02:00 01:00:03:00
    M2 T 000.0 00:00:00:00
    * Check this
    4 C
    """)
  placed = cuts.place(list.events, :fps25)
  expect list.lines.map(each_line => line(each_line, placed)) == [
    "The name of the list.",
    "The film's timecode is non-drop, which uses every label.",
    "Keep black running for 12 frames under the transition at 01:00:00:00.",
    "Dissolve over 12 frames to A on picture at 01:00:00:00, using 10:00:00:00 up to 10:00:01:00 of the reel. It runs on for 5 frames under the next shot.",
    "The shot on line 4 plays backward at 50% speed from 10:00:00:24.",
    "The name of the clip on line 4.",
    "Wipe over 5 frames to B on picture, sound 1 and sound 3 at 01:00:02:00, using 11:00:00:00 up to 11:00:01:00 of the reel.",
    "More sound channels for line 7.",
    "Lay in T on top of the picture at 01:00:02:00, using 00:00:00:00 up to 00:00:00:01 of the reel.",
    "The shot on line 9 is frozen on 00:00:00:00.",
    "A comment, which changes nothing.",
    "Left out. An event has four timecodes, and this has 0.",
  ]
  expect placed.map(comparison) == ["Equal", "Fits -50% speed", "Source 1 shorter", "Fits 0% speed"]
}

test "the lines that name a file and an effect are explained" {
  list = edl.read("""
    1 AX V D 012 10:00:00:00 10:00:01:00 01:00:00:00 01:00:01:00
    EFFECTS NAME IS CROSS DISSOLVE
    REEL AX IS CLIP C0001.MP4
    """)
  placed = cuts.place(list.events, :fps25)
  expect list.lines[1..].map(each_line => line(each_line, placed)) == [
    "A comment, which changes nothing.",
    "The name of the clip on line 1, unless it has another.",
  ]
}

test "a stray speed change is told from the one that's applied" {
  list = edl.read("""
    1 A V C 10:00:00:00 10:00:01:00 01:00:00:00 01:00:01:00
    M2 A 075.0 10:30:00:00
    M2 A 050.0 10:00:00:00
    """)
  placed = cuts.place(list.events, :fps25)
  expect list.lines[1..].map(each_line => line(each_line, placed)) == [
    "Not applied, since it starts outside the shot on line 1.",
    "The shot on line 1 plays at 200% speed from 10:00:00:00.",
  ]
}

test "a key's background, a row on no track and the lines that change no row are explained" {
  list = edl.read("""
    TITLE: One
    001 A001 V K B 10:00:00:00 10:00:02:00 01:00:00:00 01:00:02:00
    FCM: NON-DROP FRAME
    002 BL NONE C 10:00:00:00 10:00:02:00 01:00:00:00 01:00:02:00
    SPLIT: AUDIO DELAY= 00:00:00:05
    Dear Sam
    TITLE: Two
    """)
  placed = cuts.place(list.events, :fps24)
  expect list.lines[1..].map(each_line => line(each_line, placed)) == [
    "As the background of a key, cut to A001 on picture at 01:00:00:00, using 10:00:00:00 up to 10:00:02:00 of the reel.",
    "The timecode of the reels that follow is non-drop, which uses every label.",
    "Cut to black on no track at 01:00:00:00.",
    "A comment, which changes nothing.",
    "Not understood, and ignored.",
    "The name of another list, whose events are read as part of this one.",
  ]
}
