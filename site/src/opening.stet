// The ways to open another list. Each replaces the one that's there, so each can be undone.
import widgets/toasts
import ./edl
import ./editor
import ./examples { Example }
import ./session
import ./timecode { Rate }

// A feature film's list is under a megabyte. This keeps a video that's dropped by mistake from
// freezing the page.
const largest_file = 10_000_000

pub fn open_example(example: Example) { open(example.text(), example.rate, "Opened an example.") }

pub fn start_new_list() {
  open("", session.rate, "Cleared the list.")
  Window.focus(editor.field_id)
}

pub action open_files(files: List<File>) {
  restart if running

  [file] = files else return complain("Open one list at a time.")
  name = Files.name(file)
  if Files.size(file) > largest_file { return complain("{name} is too large to be an edit list.") }
  bytes = await Files.read_bytes(file) else return complain("{name} couldn't be read.")

  text = decode(bytes)
  if count_rows(text) == 0 { return complain("There are no events in {name}.") }
  open(text, session.rate, "Opened {name}.")
}

// Old systems don't say which encoding they use. Latin-1 may show the wrong letters, but it gives
// each byte its own, so that names which differ stay different.
fn decode(bytes: [u8]) -> Text {
  match bytes {
    [0xff, 0xfe, ..] => Text.from_utf16(bytes[2..].chunks(2).filter_map(pair => pair.le16(0)))
    [0xfe, 0xff, ..] => Text.from_utf16(bytes[2..].chunks(2).filter_map(pair => pair.be16(0)))
    [0xef, 0xbb, 0xbf, ..] => bytes.utf8_lossy()
    else => if bytes.utf8() is some(text) { text } else { Text.from_latin1(bytes) }
  }
}

// A paste into the field is an ordinary edit, unless it's a whole list and the field has only an
// example. Mixing the two would put made-up reels in someone's pull list.
pub fn paste(event: TextEvent) {
  if event.text.is_blank() or (event.in_text_field and not session.is_example) { return }
  rows = count_rows(event.text)
  if event.in_text_field and (rows == 0 or not event.text.trim().has('\n')) { return }

  event.prevent_default()
  if rows == 0 { return complain("There are no events in what you pasted.") }
  open(event.text, session.rate, "Opened the list that you pasted.")
}

// A list that's pasted over the whole field is another list, which the ticks weren't meant for.
pub fn paste_in_field(event: TextEvent) {
  (start, end) = event.selection else return
  bytes = session.text.bytes
  if bytes[..start].trim().is_empty() and bytes[end..].trim().is_empty() { session.clear_ticks() }
}

// Rows that can't be read count too, since the page can say what's wrong with them.
fn count_rows(text: Str) -> Int {
  list = edl.read(with_plain_newlines(text))
  list.events.size + list.unreadable_lines().size
}

fn with_plain_newlines(text: Str) -> Text { text.replace("\r\n", "\n").replace("\r", "\n") }

fn complain(message: Str) { toasts.show(message, kind: :error) }

fn open(text: Str, rate: Rate, message: Str, ticks: Set<Text> = Set()) {
  if session.has_own_work {
    offer_undo(session.text, session.rate, session.ticks, message)
  }

  session.replace(with_plain_newlines(text), rate, ticks)
}

action offer_undo(text: Text, rate: Rate, ticks: Set<Text>, message: Text) {
  overlap if running

  if await toasts.show_with_button(message, "Undo") {
    open(text, rate, "Went back to the earlier list.", ticks: ticks)
  }
}
