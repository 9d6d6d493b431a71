// Reads the codes that follow the reel in a CMX row, such as V C or AA D 024.
import ./event { Transition }
import ./tracks { Track }
import ./words { Word }

// `at` is the position of the word for the tracks. A transition may have words that mean nothing,
// as a key with a note after it does, and `is_exact` says that it has none.
pub data Codes { at: Size, tracks: List<Track>, transition: Transition, is_exact: Bool }

// A reel's name may have spaces, so it runs up to the first word that can begin the codes.
pub fn find(columns: [Word]) -> Codes? {
  for at in 1..columns.size {
    named = tracks.parse(columns[at].text) else continue
    codes = columns[at + 1..].map(word => code_of(word.text.upper_ascii()))
    transition = read_transition(codes) else continue
    is_exact = codes.all(code => code is not :word_with_w | :word)
    return Codes { at, tracks: named, transition, is_exact }
  }

  none
}

// A number that's too large to be a length has no frames.
type Code =
  | cut
  | dissolve
  | wipe
  | key
  | key_out
  | key_background
  | background
  | key_option
  | number(frames: u32?)
  | word_with_w
  | word

fn code_of(text: Str) -> Code {
  match text {
    "C" => :cut
    "D" => :dissolve
    "WIPE" => :wipe
    "K" => :key
    "KO" => :key_out
    "KB" => :key_background
    "B" => :background
    "O" | "(F)" => :key_option
    _ if are_digits(text) => :number(frame_count(text))
    _ if text.starts_with("W") => if are_digits(text[1..]) { :wipe } else { :word_with_w }
    else => :word
  }
}

fn are_digits(text: Str) -> Bool { text.bytes.all(byte => byte.is_digit()) }

fn frame_count(text: Str) -> u32? { u32.of(try text.parse_digits(10)) }

fn read_transition(codes: [Code]) -> Transition? {
  match codes {
    [:cut] => :cut
    [:dissolve, :number(frames)] => :dissolve(try frames)
    [:wipe | :word_with_w, :number(frames)] => :wipe(try frames)
    [:key_background, ..] | [:key, :background, ..] => :key_background
    [:key | :key_out, ..] => :key
    else => none
  }
}
