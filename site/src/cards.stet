// The cards in hand, as they're typed, and the names that each one matches.
import unicode
import ./name_keys

// `keys` has the keys of its own name and of those after its colons.
pub data Card { name: Text, keys: List<Text> }

pub table Mistake | advice: Str {
  no_name         | "Put the card's name before the colon."
  comma           | "A card's name can't have a comma, so give each card its own line."
}

// A line that gives no card. Lines count from 1.
pub data BadLine { key number: Size, text: Text, mistake: Mistake }

pub data Hand { cards: List<Card>, bad_lines: List<BadLine> }

pub fn read(text: Str) -> Hand {
  var by_key = Map<Text, Card>(), bad_lines = List<BadLine>()
  for index, untrimmed in text.lines() {
    line = unicode.trim(untrimmed)
    if line.is_empty() { continue }
    (before, contents) = line.cut(':')
    name = unicode.trim(before)
    if name.is_empty() or name.has(',') {
      mistake: Mistake = if name.is_empty() { :no_name } else { :comma }
      bad_lines.push(BadLine { number: index + 1, text: line, mistake })
      continue
    }

    key = name_keys.for_cards(name)
    edit card = by_key.get_or_insert(key, Card { name, keys: [key] })
    for item in (contents else "").split(',') {
      if not unicode.trim(item).is_empty() { card.keys.push(name_keys.for_cards(item)) }
    }
  }

  Hand { cards: by_key.values(), bad_lines }
}

// Whether one of its names matches the name that has this key.
pub fn Card.matches(self, key: Str) -> Bool {
  claim result == any own in @keys { is_a_match(own, key) }

  @keys.any(own => key.starts_with(own) and (key.size == own.size or ends_a_number(key, own.size)))
}

fn ends_a_number(text: Str, at: Size) -> Bool {
  at > 0 and text[at - 1].is_digit() and not text[at].is_digit()
}

// A name matches itself. If it ends in a digit, it matches those that go on with anything else too.
pub spec fn is_a_match(typed: Str, name: Str) -> Bool {
  name == typed
    or (0 < typed.size < name.size
      and name.starts_with(typed)
      and typed[typed.size - 1] is '0'..='9'
      and name[typed.size] is not '0'..='9')
}
