// Puts the pull list's reels on the cards in hand, and says which cards can go back.
import unicode
import ./cards { Card }
import ./event { Event }
import ./pull_sheet { Sheet }
import ./reels { Reel }
import ./report { Report }

pub table Verdict | title: Str {
  keep            | "Keep"
  hold            | "Hold"
  can_go_back     | "Can go back"
}

// Why a card with no reels may still be needed. A list of Sizes has line numbers.
pub type Reason =
  | no_events
  | unreadable(List<Size>)
  | gap(List<Size>)
  | unnamed(List<Size>)
  | unticked(reels: Size)
  | black(reels: List<Text>)

pub data Held { reel: Reel, is_shared: Bool }

pub data Judged { name: Text, verdict: Verdict, held: List<Held>, reasons: List<Reason> }

// A reel that's on no card.
pub data Loose { reel: Reel, is_ticked: Bool }

// Only `judge` can make these, so they always have their pull list's warnings with them.
pub type Verdicts {
  pub readonly sheet: Sheet,
  pub readonly judged: List<Judged>,
  pub readonly loose: List<Loose>,
}

// A tick outlasts an edit that changes the capitals of its reel's name.
pub fn tick_for(reel: Str) -> Text { unicode.name_key(reel) }

pub fn judge(checked: Report, sheet: Sheet, hand: [Card], ticks: Set<Text>) -> Verdicts {
  located = locate(sheet.pulled, hand, checked.list.events)
  loose = located
    .filter(one => one.holders.is_empty())
    .map(one => Loose { reel: one.reel, is_ticked: ticks.has(tick_for(one.reel.name)) })
  doubts = doubts_about(checked, loose.count(one => not one.is_ticked))
  blacks = Set.of(checked.list.events.filter(event => event.is_black()).map(event => event.reel))

  var judged = List<Judged>()
  for at, card in hand {
    held = located
      .filter(one => one.holders.has(at))
      .map(one => Held { reel: one.reel, is_shared: one.holders.size > 1 })
    judged.push(judge_card(card, held, doubts, blacks.keys()))
  }

  Verdicts { sheet, judged, loose }
}

// `holders` has the positions of the cards that the reel is on.
data Located { reel: Reel, holders: List<Size> }

fn locate(pulled: [Reel], hand: [Card], events: [Event]) -> List<Located> {
  clips = clip_keys(events)
  pulled.map(reel => {
    keys = [cards.key_of(reel.name)] + (clips.get(reel.name) else [])
    Located { reel, holders: holders_of(keys, hand) }
  })
}

// The keys of each AX file's clip name, by its reel.
fn clip_keys(events: [Event]) -> Map<Text, List<Text>> {
  var found = Map<Text, List<Text>>()
  for event in events {
    if not event.is_named_file() { continue }
    key = cards.key_of(event.clip)
    edit keys = found.get_or_insert(event.reel, [])
    if not keys.has(key) { keys.push(key) }
  }

  found
}

fn holders_of(keys: [Text], hand: [Card]) -> List<Size> {
  var holders = List<Size>()
  for at, card in hand {
    if keys.any(key => card.matches(key)) { holders.push(at) }
  }

  holders
}

// The reasons that hold every card which has no reels.
fn doubts_about(checked: Report, unticked: Size) -> List<Reason> {
  var found = List<Reason>()
  if checked.list.events.is_empty() { found.push(:no_events) }
  unreadable = checked.list.unreadable_lines()
  if not unreadable.is_empty() { found.push(:unreadable(unreadable)) }
  if checked.checked.any(lane => lane.track == :picture and not lane.gaps.is_empty()) {
    beside = checked.problems.filter(problem => problem.kind == :gap).flat_map(gap => gap.lines)
    found.push(:gap(Set.of(beside).keys().sorted()))
  }

  unnamed = checked.placed.filter(cut => cut.lacks_a_name()).map(cut => cut.event.line)
  if not unnamed.is_empty() { found.push(:unnamed(unnamed)) }
  if unticked > 0 { found.push(:unticked(unticked)) }
  found
}

fn judge_card(card: Card, held: [Held], doubts: [Reason], blacks: [Text]) -> Judged {
  if not held.is_empty() {
    return Judged { name: card.name, verdict: :keep, held, reasons: [] }
  }

  var reasons: List<Reason> = doubts
  matched = blacks.filter(reel => card.matches(cards.key_of(reel)))
  if not matched.is_empty() { reasons.push(:black(matched)) }
  verdict: Verdict = if reasons.is_empty() { :can_go_back } else { :hold }
  Judged { name: card.name, verdict, held: [], reasons }
}

pub fn Judged.frames(self) -> Int { @held.sum(one => one.reel.frames) }
