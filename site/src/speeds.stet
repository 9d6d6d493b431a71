// Decides which row each speed change belongs to. An M2 line gives only a reel and a timecode, and
// an edit such as a dissolve may have several rows from one reel.
import ./cells { Row }
import ./event { Event, Speed, Stamp, Times, Unreadable }
import ./name_keys
import ./timecode { Label, Rate }
import ./timing

// What an M2 line says.
pub data Change { reel: Text, speed: Speed }

type PerSecond = Decimal(3)

// Reads a row such as `M2  B001  048.0  14:02:10:00`.
pub fn parse(line: Size, row: Row) -> Change {
  [_, _, .., amount, entry] = row.words else fail Unreadable.bad_speed
  per_second = PerSecond.read(amount.text) else fail Unreadable.bad_speed
  thousandths = i32.of(per_second.units) else fail Unreadable.bad_speed
  Change {
    reel: row.join(row.words[1..row.words.size - 2]),
    speed: Speed { line, thousandths, entry: Stamp.read(entry) },
  }
}

// A speed change, and the position of its row. A stray one gave way to a later line.
pub data Pairing { speed: Speed, row: Size, is_stray: Bool = false }

// Pairs an edit's M2 lines with its rows. A line that no row can take is left out.
//
// Each line in turn takes the nearest free row above it that's from its reel. Nearness can't choose
// among rivals, which start on one frame of one reel, so those take their lines in order. But if
// there are too few lines for them all, rows with a length come first, and then picture.
pub fn pair_up(changes: [Change], rows: [Event]) -> List<Pairing> {
  if changes.is_empty() { return [] }
  var taken = List<Speed?>.filled(rows.size, none), pairings = List<Pairing>()
  for change in changes {
    row = nearest_free_row(change, rows, taken) else continue
    if taken[row] is some(speed) { pairings.push(Pairing { speed, row, is_stray: true }) }
    taken[row] = change.speed
  }

  for rivals in rows_by_start(rows) {
    in_order = rivals.filter_map(row => taken[row].map(speed => Pairing { speed, row }))
    has_enough = in_order.size == rivals.size
    pairings.append(
      if has_enough { in_order } else { by_rank(in_order, rivals, rows) else in_order }
    )
  }

  pairings
}

fn nearest_free_row(change: Change, rows: [Event], taken: [Speed?]) -> Size? {
  (reel, speed) = (name_keys.for_speeds(change.reel), change.speed)
  var free = List<Size>()
  for at, row in rows {
    if row.line > speed.line { break }
    if name_keys.for_speeds(row.reel) == reel and is_free(row, taken[at], speed) { free.push(at) }
  }

  free.first_where(at => rows[at].source.start.label == speed.entry.label)
    else free.min_by(at => distance(rows[at].source, speed))
}

// Choosing a row only takes the order of labels, so it counts at a rate that has them all.
const any_rate = Rate.fps60

// A row has one speed, but one that starts outside it gives way to one that starts inside.
fn is_free(row: Event, taken: Speed?, speed: Speed) -> Bool {
  earlier = taken else return true
  timing.starts_inside(earlier, row.source, any_rate) == false
    and timing.starts_inside(speed, row.source, any_rate) == true
}

// A shot in reverse starts from near its end. A label that isn't a time is a day away.
fn distance(source: Times, speed: Speed) -> Int {
  if timing.starts_inside(speed, source, any_rate) == true { return 0 }
  day = any_rate.per_day()
  from = speed.entry.label.frame(any_rate) else return day
  ends = [source.start, source.end].filter_map(stamp => stamp.label.frame(any_rate))
  ends.map(to => min((to - from).floor_mod(day), (from - to).floor_mod(day))).min() else day
}

fn rows_by_start(rows: [Event]) -> List<List<Size>> {
  var found = Map<(Text, Label), List<Size>>()
  for at, row in rows {
    found.get_or_insert((name_keys.of_reel(row.reel), row.source.start.label), []).push(at)
  }

  found.values()
}

// Each line takes the best rival that's left, of those above it that it starts inside. It's none if
// that would leave a line without a row.
fn by_rank(in_order: [Pairing], rivals: [Size], rows: [Event]) -> List<Pairing>? {
  var left = rivals.sorted_by(at => (rows[at].is_empty(), not rows[at].has_picture()))
  var ranked = List<Pairing>()
  for speed in in_order.map(pairing => pairing.speed).sorted_by(speed => speed.line) {
    best = try left.find_where(
      at => rows[at].line < speed.line and distance(rows[at].source, speed) == 0
    )
    ranked.push(Pairing { speed, row: left.remove(best) })
  }

  ranked
}
