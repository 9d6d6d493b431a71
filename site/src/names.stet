// Finds the clips' names that a line has.

// In an edit that goes from one clip to another, FROM names the first and TO or KEY the second.
pub type Heading = from | to

// The text has single spaces.
pub fn heading_of(text: Str) -> Heading? {
  match without_marks(text.cut(':').0).trim().upper_ascii() {
    "FROM CLIP NAME" | "CLIP NAME" => :from
    "TO CLIP NAME" | "KEY CLIP NAME" => :to
    else => none
  }
}

// A comment begins with a star, and an e-mail or a spreadsheet adds marks of its own.
const marks = ascii_set_where(c => c is not '0'..='9' | 'A'..='Z' | 'a'..='z')

fn without_marks(text: Str) -> Str { text[text.bytes.skip(0, marks)..] }
