import csv
import ./helpers { shoot }
import ./verdicts { Shoot, verdicts_for }

// Line 2's source is too short, and the file is on two cards.
fn sample() -> Verdicts {
  list = shoot.replace("09:00:02:00 09:00:04:00", "09:00:02:00 09:00:03:00")
  empty = "006 VO A2 C 00:00:01:00 00:00:01:00 01:00:00:00 01:00:00:00"
  verdicts_for("{list}\n{empty}", "a001: C0001\nA002\nSD 1: C0001.MP4", ticked: ["MUSIC"])
}

test "the copy has the warnings, each card, and then the reels on no card" {
  expect text(sample()) == """
    Cards for Test
    Counted at 23.976 / 24 fps, with no handles. End points are excluded.
    WARNING: This is incomplete. The footage for line 2 couldn't be worked out.
    Note: AX files are told apart by name alone, so two with the same name count as one.
    Note: These verdicts are for this list alone. Another cut may need other cards.

    a001: Keep
      3 reels · At least 216 frames
      A001C003_260104_R1AB: 120 frames
        09:00:00:00 to 09:00:05:00  120 frames
      A001C007_260104_R1AB: 24 frames
        09:00:02:00 to 09:00:03:00  24 frames
        More may be needed for line 2.
      AX C0001.MP4: 72 frames (Shared)
        00:00:01:00 to 00:00:04:00  72 frames

    A002: Hold
      1 reel on no card isn't ticked as Elsewhere.

    SD 1: Keep
      1 reel · At least 72 frames
      AX C0001.MP4: 72 frames (Shared)
        00:00:01:00 to 00:00:04:00  72 frames

    On no card
      MUSIC: 264 frames (Elsewhere)
        00:00:00:00 to 00:00:11:00  264 frames
      VO: 0 frames (Not ticked)

    """
}

test "the download has the same, in rows" {
  rate = "23.976 / 24 fps|0|"
  expect csv.rows(spreadsheet(sample()), ',').map(row => row.join("|")) == [
    "Card|Verdict|Reel|Mark|Start|End (excluded)|Frames|Rate|Handles|Note",
    "|||||||||This is incomplete. The footage for line 2 couldn't be worked out.",
    "|||||||||AX files are told apart by name alone, so two with the same name count as one.",
    "|||||||||These verdicts are for this list alone. Another cut may need other cards.",
    "a001|Keep||||||||3 reels · At least 216 frames",
    "a001|Keep|A001C003_260104_R1AB||09:00:00:00|09:00:05:00|120|{rate}",
    "a001|Keep|A001C007_260104_R1AB||09:00:02:00|09:00:03:00|24|{rate}",
    "a001|Keep|A001C007_260104_R1AB|||||||More may be needed for line 2.",
    "a001|Keep|AX C0001.MP4|Shared|00:00:01:00|00:00:04:00|72|{rate}",
    "A002|Hold||||||||1 reel on no card isn't ticked as Elsewhere.",
    "SD 1|Keep||||||||1 reel · At least 72 frames",
    "SD 1|Keep|AX C0001.MP4|Shared|00:00:01:00|00:00:04:00|72|{rate}",
    "|On no card|MUSIC|Elsewhere|00:00:00:00|00:00:11:00|264|{rate}",
    "|On no card|VO|Not ticked|||0|{rate}",
  ]
}

test "a spreadsheet can't run a card's or a reel's name, or take it for a number" {
  found = verdicts_for("1 007 V C 10:00:00:00 10:00:01:00 01:00:00:00 01:00:01:00", "=A1: 007")
  expect csv.rows(spreadsheet(found), ',')[3][..3] == ["'=A1", "Keep", "'007"]
}

test "a reason names all of its lines" {
  expect why(verdicts_for("1 A V C\n".repeat(9), "A").judged[0].reasons[1])
    == "A row can't be read on lines 1, 2, 3, 4, 5, 6, 7, 8 and 9."
}

test "each export has every card's verdict and reasons, and every reel in its place" (day: Shoot) {
  found = day.verdicts()
  (parts, rows) = (text(found).split_text("\n\n").list(), csv.rows(spreadsheet(found), ','))
  expect parts.size == 1 + found.judged.size + Int(not found.loose.is_empty())
  for at, card in found.judged {
    own = rows.filter(row => row[0] == card.name)
    expect parts[1 + at].lines()[0] == "{card.name}: {card.verdict.title}"
    expect own.size > 0 and own.all(row => row[1] == card.verdict.title)
    expect own.sum(row => row[6].to_int() else 0) == card.frames()
    for reason in card.reasons {
      expect parts[1 + at].contains(why(reason)) and own[0][9].contains(why(reason))
    }
  }

  for reel in found.sheet.pulled {
    holders = found.judged.map(card => card.kept.any(one => one.reel == reel))
    for at, is_there in holders + [not holders.has(true)] {
      heading = found.judged.get(at)?.name else ""
      expect (parts.get(1 + at) else "").contains("\n  {reel.name}: ") == is_there
      expect rows.any(row => row[0] == heading and row[2] == reel.name) == is_there
    }
  }
}

test "a card that's held for its files is told each name, and each line once" {
  list = """
    1,A001,10:00:00:00,10:00:01:00,01:00:00:00,01:00:01:00,C0001.MP4,good
    * FROM CLIP NAME: C0002.MP4
    REEL AX IS CLIP C0001.MP4
    * TO CLIP NAME: C00012.MP4
    """
  expect verdicts_for(list, "SD: c0001, C0002.MP4", ticked: ["A001"]).judged[0].reasons.map(why)
    == ["The list names C0001.MP4 on lines 1 and 3. The list names C0002.MP4 on line 2."]
}
