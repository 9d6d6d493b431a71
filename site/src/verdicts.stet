// Puts the pull list's reels on the cards in hand, and says which cards can go back.
import unicode
import ./cards { Card }
import ./edl { Line }
import ./event { Event, reel_of_file }
import ./name_keys
import ./reels { Reel }
import ./report { Report }
import ./sheets { Sheet }

pub table Verdict | title: Str {
  keep            | "Keep"
  hold            | "Hold"
  can_go_back     | "Can go back"
}

// Why a card with no reels may still be needed. A list of Sizes has line numbers.
pub type Reason =
  | no_events
  | unreadable(List<Size>)
  | gap(List<Size>)
  | unnamed(List<Size>)
  | unticked(reels: Size)
  | black(reels: List<Text>)
  | named(List<Mention>)

// A clip's name, and a line that it's written on.
pub data Mention { name: Text, line: Size }

// A reel that's on a card, which makes that card Keep.
pub data Kept { reel: Reel, is_shared: Bool }

pub data Judged { name: Text, verdict: Verdict, kept: List<Kept>, reasons: List<Reason> }

// A reel that's on no card.
pub data Loose { reel: Reel, is_ticked: Bool }

// Only `judge` can make these, so they always have their pull list's warnings with them.
pub type Verdicts {
  pub readonly sheet: Sheet,
  pub readonly judged: List<Judged>,
  pub readonly loose: List<Loose>,
}
  // Every reel in the pull list is under a card, or else on no card.
  claim every reel in @sheet.pulled {
    (any card in @judged {
      any one in card.kept { one.reel == reel }
    }) or any one in @loose { one.reel == reel }
  }

pub fn judge(report: Report, sheet: Sheet, hand: [Card], ticks: Set<Text>) -> Verdicts {
  // A card may be needed just for its sound.
  proved require not sheet.is_picture_only

  spec events = report.list.events
  spec unticked = result.loose.count(one => not one.is_ticked)
  claim identical(result.sheet, sheet)
  claim are_loose(result.loose, sheet.pulled, hand, events)
  claim every one in result.loose { one.is_ticked == ticks.has(unicode.name_key(one.reel.name)) }
  claim result.judged.size == hand.size and every at, card in hand {
    are_kept(result.judged[at].kept, card, sheet.pulled, hand, events)
      and is_judged(result.judged[at], card, report, unticked)
  }

  // No card goes back while a reel in the pull list is on it.
  claim every at, card in hand {
    result.judged[at].verdict != :can_go_back
      or every reel in sheet.pulled { not is_on(reel.name, card, events) }
  }

  // Nor while the list gives one of its files as a clip's name, whatever is ticked.
  claim every at, card in hand {
    result.judged[at].verdict != :can_go_back or every line in report.list.lines {
      every name in line.names { not card.matches(name_keys.for_cards(name)) }
    }
  }

  // Nor while any row's footage has neither a card nor a tick.
  claim if reels.are_pulled(sheet.pulled, report.placed, sheet.handles)
      and any card in result.judged { card.verdict == :can_go_back } {
    (every line in report.list.lines { line.meaning is not :unreadable(_) })
      and every event in events {
        event.is_black()
          or ticks.has(unicode.name_key(event.reel))
          or any card in hand { is_on(event.reel, card, events) }
      }
  }

  located = locate(sheet.pulled, hand, report.list.events)
  loose = on_no_card(located, ticks)

  judged = judge_each(hand, located, report, loose.count(one => not one.is_ticked))
  proof ticked_or_on_a_card(loose, sheet.pulled, hand, events)
  prove every at, event in events { report.placed[at].event.reel == event.reel }
  Verdicts { sheet, judged, loose }
}

proof fn ticked_or_on_a_card(loose: [Loose], pulled: [Reel], hand: [Card], events: [Event]) {
  require are_loose(loose, pulled, hand, events)
  claim every reel in pulled {
    (any card in hand { is_on(reel.name, card, events) }) or any one in loose { one.reel == reel }
  }
}

fn judge_each(hand: [Card], located: [Located], report: Report, unticked: Size) -> List<Judged> {
  spec events = report.list.events
  spec pulled = located.map(one => one.reel)
  proved require are_located(located, hand, events)
  claim result.size == hand.size and every at, card in hand {
    are_kept(result[at].kept, card, pulled, hand, events)
      and is_judged(result[at], card, report, unticked)
  }

  doubts = doubts_about(report, unticked)
  blacks = black_reels(report.list.events)
  written = written_names(report.list.lines)
  var judged = List<Judged>()
  for at, card in hand {
    invariant judged.size == at and every done, earlier in judged {
      are_kept(earlier.kept, hand[done], pulled, hand, events)
        and is_judged(earlier, hand[done], report, unticked)
    }

    kept = on_card(located, at)

    one = judge_card(card, kept, doubts, blacks, written)
    prove kept.size > 0 or has_the_doubts(one.reasons, report, unticked)
    prove is_judged(one, card, report, unticked)
    judged.push(one)
  }

  judged
}

// A reel goes by its name, and an AX file by its clip name too.
spec fn is_on(reel: Str, card: Card, events: [Event]) -> Bool {
  opaque
  card.matches(name_keys.for_cards(reel)) or any event in events {
    event.reel == reel and event.is_named_file() and card.matches(name_keys.for_cards(event.clip))
  }
}

spec fn are_loose(loose: [Loose], pulled: [Reel], hand: [Card], events: [Event]) -> Bool {
  loose.map(one => one.reel)
    == pulled.filter(reel => hand.count(card => is_on(reel.name, card, events)) == 0)
}

// A card has just the reels that it matches, whatever is ticked.
spec fn are_kept(kept: [Kept], card: Card, pulled: [Reel], hand: [Card], events: [Event]) -> Bool {
  kept.map(one => one.reel) == pulled.filter(reel => is_on(reel.name, card, events))
    and every one in kept {
      one.is_shared == (hand.count(other => is_on(one.reel.name, other, events)) > 1)
    }
}

spec fn is_judged(judged: Judged, card: Card, report: Report, unticked: Int) -> Bool {
  is_black = any event in report.list.events {
    event.is_black() and card.matches(name_keys.for_cards(event.reel))
  }

  judged.name == card.name
    and if judged.kept.size > 0 {
      judged.verdict == :keep and judged.reasons.is_empty()
    } else {
      judged.verdict == (if judged.reasons.is_empty() { :can_go_back } else { :hold })
        and has_the_doubts(judged.reasons, report, unticked)
        and judged.reasons.any(reason => reason is :black(_)) == is_black
        and judged.reasons.any(reason => reason is :named(_)) == is_named(card, report.list.lines)
    }
}

// A clip's name is matched as it would be in the pull list, with or without AX.
spec fn is_named(card: Card, lines: [Line]) -> Bool {
  any line in lines {
    any name in line.names {
      card.matches(name_keys.for_cards(name))
        or card.matches(name_keys.for_cards(reel_of_file(name)))
    }
  }
}

// Each of these reasons is given just when it applies.
spec fn has_the_doubts(reasons: [Reason], report: Report, unticked: Int) -> Bool {
  reasons.has(:no_events) == report.list.events.is_empty()
    and reasons.any(reason => reason is :unreadable(_))
      == (any line in report.list.lines { line.meaning is :unreadable(_) })
    and reasons.any(reason => reason is :gap(_))
      == (any lane in report.lanes { lane.track == :picture and lane.gaps.size > 0 })
    and reasons.any(reason => reason is :unnamed(_))
      == (any cut in report.placed { cut.lacks_a_name() })
    and reasons.any(reason => reason is :unticked(_)) == (unticked > 0)
}

// `holders` has the positions of the cards that the reel is on.
data Located { reel: Reel, holders: List<Size> }

spec fn are_located(located: [Located], hand: [Card], events: [Event]) -> Bool {
  every one in located {
    one.holders.size == hand.count(card => is_on(one.reel.name, card, events))
      and every at, card in hand { one.holders.has(at) == is_on(one.reel.name, card, events) }
  }
}

fn locate(pulled: [Reel], hand: [Card], events: [Event]) -> List<Located> {
  claim result.map(one => one.reel) == pulled and are_located(result, hand, events)

  clips = clip_keys(events)
  pulled.map(reel => {
    keys = [name_keys.for_cards(reel.name)] + (clips.get(reel.name) else [])

    prove every card in hand {
      keys.any(key => card.matches(key)) == is_on(reel.name, card, events)
    }

    Located { reel, holders: holders_of(keys, hand) }
  })
}

// The keys of each AX file's clip name, by its reel.
fn clip_keys(events: [Event]) -> Map<Text, List<Text>> {
  claim every event in events {
    event.is_named_file() returns _
      and (not event.is_named_file()
        or (result.get(event.reel) is some(keys) and keys.has(name_keys.for_cards(event.clip))))
  }

  claim every reel, keys in result {
    every key in keys {
      any event in events {
        event.reel == reel and event.is_named_file() and name_keys.for_cards(event.clip) == key
      }
    }
  }

  var found = Map<Text, List<Text>>()
  for event in events {
    if not event.is_named_file() { continue }
    key = name_keys.for_cards(event.clip)
    edit keys = found.get_or_insert(event.reel, [])
    if not keys.has(key) { keys.push(key) }
  }

  found
}

fn holders_of(keys: [Text], hand: [Card]) -> List<Size> {
  claim result.size == hand.count(card => keys.any(key => card.matches(key)))
  claim every at, card in hand { result.has(at) == keys.any(key => card.matches(key)) }

  var holders = List<Size>()
  for at, card in hand {
    if keys.any(key => card.matches(key)) { holders.push(at) }
  }

  holders
}

fn on_no_card(located: [Located], ticks: Set<Text>) -> List<Loose> {
  located
    .filter(one => one.holders.is_empty())
    .map(one => Loose { reel: one.reel, is_ticked: ticks.has(name_keys.of_reel(one.reel.name)) })
}

fn on_card(located: [Located], position: Size) -> List<Kept> {
  located
    .filter(one => one.holders.has(position))
    .map(one => Kept { reel: one.reel, is_shared: one.holders.size > 1 })
}

fn black_reels(events: [Event]) -> List<Text> {
  claim every reel: Text {
    result.has(reel) == any event in events { event.is_black() and event.reel == reel }
  }

  Set.of(events.filter(event => event.is_black()).map(event => event.reel)).keys()
}

// The keys are worked out once, since every card is tried against them.
data Written { mention: Mention, key: Text, file_key: Text }

fn Written.is_on(self, card: Card) -> Bool { card.matches(@key) or card.matches(@file_key) }

fn written_names(lines: [Line]) -> List<Written> {
  claim every card: Card { result.any(one => one.is_on(card)) == is_named(card, lines) }

  lines.flat_map(line => line.names.map(name => Written {
    mention: Mention { name, line: line.number },
    key: name_keys.for_cards(name),
    file_key: name_keys.for_cards(reel_of_file(name)),
  }))
}

// A line is only given once, though its name can be read in several ways.
fn mentions_of(card: Card, written: [Written]) -> List<Mention> {
  claim result.is_empty() == not written.any(one => one.is_on(card))

  var found = List<Mention>()
  for one in written {
    if one.is_on(card) and found.last()?.line != one.mention.line { found.push(one.mention) }
  }

  found
}

// The reasons that hold every card which has no reels.
fn doubts_about(report: Report, unticked: Size) -> List<Reason> {
  claim has_the_doubts(result, report, unticked)
  claim every reason in result { reason is not :black(_) | :named(_) }

  var found = List<Reason>()
  if report.list.events.is_empty() { found.push(:no_events) }
  unreadable = report.list.unreadable_lines()
  if not unreadable.is_empty() { found.push(:unreadable(unreadable)) }
  if report.lanes.any(lane => lane.track == :picture and not lane.gaps.is_empty()) {
    beside = report.problems.filter(problem => problem.kind == :gap).flat_map(gap => gap.lines)
    found.push(:gap(Set.of(beside).keys().sorted()))
  }

  unnamed = report.placed.filter(cut => cut.lacks_a_name()).map(cut => cut.event.line)
  if not unnamed.is_empty() { found.push(:unnamed(unnamed)) }
  if unticked > 0 { found.push(:unticked(unticked)) }
  found
}

fn judge_card(
  card: Card,
  kept: [Kept],
  doubts: [Reason],
  blacks: [Text],
  written: [Written],
) -> Judged {
  claim if kept.is_empty() and every reason in doubts { reason is not :black(_) | :named(_) } {
    result.reasons.any(reason => reason is :black(_))
        == (any reel in blacks { card.matches(name_keys.for_cards(reel)) })
      and result.reasons.any(reason => reason is :named(_)) == written.any(one => one.is_on(card))
  }

  if not kept.is_empty() {
    return Judged { name: card.name, verdict: :keep, kept, reasons: [] }
  }

  var reasons: List<Reason> = doubts
  matched = blacks.filter(reel => card.matches(name_keys.for_cards(reel)))
  if not matched.is_empty() { reasons.push(:black(matched)) }
  mentions = mentions_of(card, written)
  if not mentions.is_empty() { reasons.push(:named(mentions)) }
  verdict: Verdict = if reasons.is_empty() { :can_go_back } else { :hold }
  Judged { name: card.name, verdict, kept: [], reasons }
}

pub fn Judged.frames(self) -> Int { @kept.sum(one => one.reel.frames) }
