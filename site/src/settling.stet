// Rows may spell a reel's name in different ways, or say different things about how it's counted.
// This settles both, once the whole list has been read.
import unicode
import ./event { Event }
import ./name_keys
import ./names
import ./timecode { Mode }

// How a row says that its reel is counted, if that isn't as the record is. Semicolons on just one
// side say more than the FCM line above.
pub fn mode_of_row(event: Event, record_mode: Mode?) -> Mode? {
  match (event.source.is_marked_drop(), event.record.is_marked_drop()) {
    (true, false) => :drop
    (false, true) => :non_drop
    else => if event.stated_mode == record_mode { none } else { event.stated_mode }
  }
}

// A reel takes the spelling of its first row, and the mode of the last that has one.
pub fn settle_reels(edit events: List<Event>) {
  claim events.size == (old events).size
    and every at, event in events { event.line == (old events)[at].line }
  claim are_settled(events)

  var spellings = Map<Text, Text>(), modes = Map<Text, Mode>()
  for at, edit event in events {
    invariant every name, spelling in spellings { unicode.name_key(spelling) == name }
    invariant every done in events[..at] { spellings.get(unicode.name_key(done.reel)) == done.reel }

    names.settle(edit event)
    event.reel = spellings.get_or_insert(name_keys.of_reel(event.reel), event.reel)
    if event.source_mode is some(mode) { modes[event.reel] = mode }
  }

  for at, edit event in events {
    invariant every done in events[..at] { done.source_mode == modes.get(done.reel) }

    event.source_mode = modes.get(event.reel)
  }
}

// A card has one name and one way of counting, so its frames can be merged.
pub spec fn are_settled(events: [Event]) -> Bool {
  every one in events {
    every other in events {
      if unicode.name_key(one.reel) == unicode.name_key(other.reel) {
        one.reel == other.reel and one.source_mode == other.source_mode
      }
    }
  }
}
