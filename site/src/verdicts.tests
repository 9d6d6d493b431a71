import ./helpers { report_of, shoot, shoot_cards, without_line }
import ./timecode { Rate }

pub fn verdicts_for(list: Str, typed: Str, ticked: [Text] = []) -> Verdicts {
  report = report_of(list, :fps24)
  sheet = sheets.prepare(report, "Test", 0, none)
  judge(report, sheet, cards.read(typed).cards, Set.of(ticked.map(reel => name_keys.of_reel(reel))))
}

fn outline(found: Verdicts) -> List<(Verdict, Int, Int)> {
  found.judged.map(card => (card.verdict, Int(card.kept.size), card.frames()))
}

test "a card with no reels is held until every reel on no card is ticked" {
  before = verdicts_for(shoot, shoot_cards)
  expect outline(before) == [(:keep, 2, 168), (:hold, 0, 0), (:keep, 1, 72)]
  expect before.judged[1].reasons == [:unticked(1)]
  expect before.loose.map(one => one.reel.name) == ["MUSIC"]
  expect verdicts_for(shoot, shoot_cards, ticked: ["music"]).judged[1].verdict == :can_go_back
}

test "a card is held for every reason that applies" {
  list = without_line(shoot, 5).replace("01:00:04:00 01:00:06:00", "01:00:04:00")
  black = "006 BL V C 00:00:00:00 00:00:01:00 01:00:11:00 01:00:12:00"
  expect verdicts_for("{list}\n{black}", "X: bl").judged[0].reasons
    == [:unreadable([2]), :gap([1, 3]), :unnamed([4]), :unticked(3), :black(["BL"])]
  expect verdicts_for("1 A V C", "X").judged[0].reasons == [:no_events, :unreadable([1])]
}

test "a gap holds a card even if no shot is beside it" {
  list = """
    1 A V C 10:00:00:00 10:00:01:00 01:00:00:99 01:00:01:00
    2 A A C 10:00:00:00 10:00:01:00 01:00:00:00 01:00:01:00
    """
  expect verdicts_for(list, "B", ticked: ["A"]).judged[0].reasons == [:gap([])]
}

test "an overlap, a silence, a bad label and a second title hold no card" {
  list = """
    TITLE: One
    TITLE: Two
    1 A V C 10:00:00:00 10:00:02:00 01:00:00:00 01:00:02:00
    2 A B C 10:00:00:99 10:00:02:00 01:00:01:00 01:00:03:00
    """
  expect outline(verdicts_for(list, "A\nB")) == [(:keep, 1, 48), (:can_go_back, 0, 0)]
}

test "a file goes by its clip name or as the pull list has it, and no other reel by a clip name" {
  list = """
    1 AX V C 00:00:00:00 00:00:01:00 01:00:00:00 01:00:01:00 a.mov
    2 Tape V C 00:00:00:00 00:00:01:00 01:00:01:00 01:00:02:00 b.mov
    3,AX c.mov,00:00:00:00,00:00:01:00,01:00:02:00,01:00:03:00
    """
  expect verdicts_for(list, "a.mov\nAX a.mov\nAX\nb.mov\nc.mov").judged.map(card => card.verdict)
    == [:keep, :keep, :hold, :hold, :hold]
}

// The model has its own table of matches. `reel` is the row's name in the pull list.
table Source | written: Str | clip: Str | reel: Str {
  card_one   | "A1"         | ""        | "A1"
  clip_one   | "A1C2"       | ""        | "A1C2"
  twelve     | "A12"        | ""        | "A12"
  file       | "AX"         | "C1.MP4"  | "AX C1.MP4"
  unnamed    | "AX"         | ""        | "AX"
  black      | "Black"      | ""        | "Black"
}

table Name | typed: Str | sources: [Source] {
  card_one | "a1"       | [:card_one, :clip_one]
  clip_one | "A1C2"     | [:clip_one]
  letter   | "A"        | []
  twelve   | "A12"      | [:twelve]
  stem     | "c1"       | [:file]
  file     | "C1.mp4"   | [:file]
  plain_ax | "AX"       | [:unnamed]
  black    | "BLACK"    | [:black]
}

type Slip = sound | unreadable | struck_out
type Few = Int where 0 <= it <= 2
data Row { source: Source, size: Few, slip: Slip? }

// Each row takes its own frames of its source, and they're end to end unless one slips.
pub data Shoot { rows: List<Row>, names: List<(Name, List<Name>)>, ticked: List<Source> }

pub fn Shoot.verdicts(self) -> Verdicts {
  var list = "", at = 0
  for position, row in @rows {
    times = "{Rate.fps24.timecode(at)} {Rate.fps24.timecode(at + row.size)}"
    mark = if row.slip == :struck_out { "* " } else { "" }
    columns = if row.slip == :sound {
      "A C"
    } else if row.slip == :unreadable {
      "V Q"
    } else {
      "V C"
    }

    list.add("{mark}{position} {row.source.written} {columns} {times} {times} {row.source.clip}\n")
    at += row.size
  }

  typed = @names.map(((card, on)) => "{card.typed}: {on.map(name => name.typed).join(", ")}")
  verdicts_for(list, typed.join("\n"), ticked: @ticked.map(source => "{source.reel}"))
}

fn Row.is_event(self) -> Bool { @slip is none or @slip == :sound }

fn Shoot.is_on(self, source: Source, card: Name) -> Bool {
  @names.any(((own, on)) => own == card and ([own] + on).any(name => name.sources.has(source)))
}

fn Shoot.has_a_gap(self) -> Bool {
  filled = @rows.filter(row => row.size > 0)
  first = filled.find_where(row => row.is_event()) else return false
  last = filled.find_last_where(row => row.is_event()) else return false
  @rows.any(row => row.slip is none) and filled[first..last + 1].any(row => row.slip is not none)
}

test "the verdicts agree with a plain model" (day: Shoot) {
  found = day.verdicts()
  hand = Set.of(day.names.map(line => line.0)).keys()
  events = day.rows.filter(row => row.is_event())
  pulled = Source.all.filter(source => source != :black and events.any(row => row.source == source))
  loose = pulled.filter(source => not hand.any(card => day.is_on(source, card)))
  expect found.loose.map(one => (one.reel.name, one.is_ticked))
    == loose.map(source => ("{source.reel}", day.ticked.has(source))).sorted()

  doubts = [
    events.is_empty(),
    day.rows.any(row => row.slip == :unreadable),
    day.has_a_gap(),
    events.any(row => row.source == :unnamed and row.size > 0),
    loose.any(source => not day.ticked.has(source)),
  ].count(applies => applies)
  expect found.judged.map(card => card.name) == hand.map(card => "{card.typed}")
  for at, card in hand {
    (judged, on) = (found.judged[at], pulled.filter(source => day.is_on(source, card)))
    expect judged.kept.map(one => (one.reel.name, one.is_shared))
      == on
        .map(source => ("{source.reel}", hand.count(other => day.is_on(source, other)) > 1))
        .sorted()
    expect judged.frames() == events.filter(row => on.has(row.source)).sum(row => Int(row.size))

    is_black = day.is_on(:black, card) and events.any(row => row.source == :black)
    reasons = if on.is_empty() { doubts + Int(is_black) } else { 0 }
    expect judged.reasons.size == reasons
    if not on.is_empty() {
      expect judged.verdict == :keep
    } else if reasons > 0 {
      expect judged.verdict == :hold
    } else {
      expect judged.verdict == :can_go_back
    }
  }
}

test "a comment that ends in “clip name” doesn't send a file's card back" {
  list = """
    001 AX V C 10:00:00:00 10:00:02:00 01:00:00:00 01:00:02:00
    * {each("Old clip name", "PROXY CLIP NAME")}: C0009.MP4
    * FROM CLIP NAME: C0001.MP4
    """
  found = verdicts_for(list, "SD 1: C0001.MP4\nSD 2: C0009.MP4")
  expect found.sheet.pulled.map(reel => reel.name) == ["AX C0001.MP4"]
  expect outline(found) == [(:keep, 1, 48), (:can_go_back, 0, 0)]
}

// `start` and `end` go around a file's name. `names_it` is false if the line is only a comment.
table Writing  | start: Str               | end: Str | names_it: Bool {
  from         | "* FROM CLIP NAME: "     | ""       | true
  to           | "*to clip name:"         | ""       | true
  keyed        | "> * KEY CLIP NAME: "    | ""       | true
  unstarred    | "CLIP NAME: "            | ""       | true
  in_a_cell    | "\"* FROM CLIP NAME: "   | "\",,"   | true
  reel_line    | "REEL AX IS CLIP "       | ""       | true
  other_reel   | "REEL CLIP1 IS CLIP "    | ""       | true
  cut          | "1 AX V C TIMES "        | ""       | true
  dissolve     | "1 AX V D 012 TIMES "    | ""       | true
  row_on_reel  | "2 A001 A C TIMES "      | ""       | true
  black_row    | "3 BL V C TIMES "        | ""       | true
  beside_notes | "4,AX,V,C,TIMES,take 2," | ",good"  | true
  struck_out   | "* 5 AX V C TIMES "      | ""       | false
  old_name     | "* Old clip name: "      | ""       | false
  remark       | "* We may want "         | ""       | false
}

test "a card can go back just when no line gives its file as a clip's name" (
  written: List<(Writing, Few)>,
) {
  times = "10:00:00:00 10:00:01:00 01:00:00:00 01:00:01:00"
  lines = written.map(((way, file)) => "{way.start.replace("TIMES", times)}F{file}.mov{way.end}")
  list = "9 A001 V C {times}\n{lines.join("\n")}"
  typed = each("A: F0.mov\nB: F1.mov\nC: F2.mov", "f0\nf1\nf2", "AX F0.mov\nAX F1.mov\nAX F2.mov")
  loose = verdicts_for(list, typed).loose.map(one => one.reel.name)
  for file, card in verdicts_for(list, typed, ticked: loose).judged {
    is_named = written.any(((way, other)) => way.names_it and other == file)
    expect (card.verdict == :can_go_back) == not is_named
  }
}
