// An event is one row of the list. In CMX 3600, which editing systems export, it looks like this:
//
//     002  B001  V  D 024  14:02:10:00 14:02:15:00 01:00:05:00 01:00:10:00
//
// That's its number, reel, tracks and transition, and then its start and end in the source and in
// the record, which is the finished film. A plain table needs only the reel and the timecodes.
import ./name_keys
import ./timecode { Label, Mode }
import ./tracks { Track }
import ./words { Word }

pub type Transition = cut | dissolve(frames: u32) | wipe(frames: u32) | key_background | key

// How long the shot before has to keep running underneath this one.
pub fn Transition.blended_frames(self) -> Int {
  match self {
    :dissolve(frames) | :wipe(frames) => frames
    else => 0
  }
}

// A timecode, with the way that it was written.
pub data Stamp { label: Label, word: Word }

pub fn Stamp.read(word: Word) -> Stamp {
  Stamp { label: timecode.parse(word.text) else fail Unreadable.bad_timecode(word), word }
}

pub fn Stamp.is_marked_drop(self) -> Bool { @word.text.has(';') }

pub data Times { start: Stamp, end: Stamp }

pub fn Times.is_marked_drop(self) -> Bool { @start.is_marked_drop() or @end.is_marked_drop() }

// A speed change, from an M2 line. The source plays from `entry` at this many thousandths of a
// frame a second, which is negative for reverse and zero for a freeze.
pub data Speed { line: Size, thousandths: i32, entry: Stamp }

pub data Event {
  line: Size,
  number: Text = "",
  reel: Text,
  tracks: List<Track> = [:picture],
  transition: Transition = :cut,
  source: Times,
  record: Times,
  clip: Text = "",
  file_name: Text = "",  // This is from a REEL line, and stands in for a missing clip name.
  speed: Speed? = none,
  stray_speeds: List<Speed> = [],  // These start outside the source, so they aren't applied.
  source_mode: Mode? = none,  // This is set if the reel isn't counted the same way as the record.
  stated_mode: Mode? = none,  // This is what the nearest FCM line above says.
}

// Black is made by the editing system, so it needs no footage.
pub fn Event.is_black(self) -> Bool { @reel.upper_ascii() is "BL" | "BLK" | "BLACK" }

// A key counts as picture, and so does a row that names no track.
pub fn Event.has_picture(self) -> Bool {
  @tracks.is_empty() or @tracks.has(:picture) or @tracks.has(:key)
}

// It takes no time in the film, like the row that a dissolve usually leaves.
pub fn Event.is_empty(self) -> Bool { @record.start.label == @record.end.label }

// AX stands for any file that has no reel.
pub fn Event.is_plain_ax(self) -> Bool { @reel.upper_ascii() == "AX" }

// Once a list is read, a file that has a name has it in its reel, as in AX C0001.MP4.
pub fn reel_of_file(clip: Str) -> Text { "AX {clip}" }

pub fn Event.is_named_file(self) -> Bool {
  not @clip.is_empty() and name_keys.of_reel(@reel) == name_keys.of_reel(reel_of_file(@clip))
}

// Why a row can't be read as an event.
pub type Unreadable =
  | timecode_count(Size)
  | bad_timecode(Word)
  | no_reel
  | hash_mark(Text)
  | bad_columns(Text)
  | bad_speed
  | speed_without_event
