// The field that holds the list, with its problems marked.
import extra/code_view { Mark }
import ./findings { Finding }
import ./session

const field_id = "list"

pub view Editor() {
  <section class="panel editor" aria-labelledby="editor-heading">
    <header>
      <h2 id="editor-heading">"The list"</h2>
      if session.is_example {
        <p>"This is an example. Paste your own list, or edit this one."</p>
      } else {
        <p>"It's checked as you type, and never leaves this browser."</p>
      }
    </header>
    <session.ListField
      id={field_id}
      aria-label="Edit decision list"
      placeholder="Paste a CMX 3600 list, or rows of a reel and four timecodes."
      marks={session.problems.flat_map(marks_for)}
    />
  </section>
}

fn marks_for(finding: Finding) -> List<Mark> {
  finding.lines.map(line => {
    if finding.word is some(word) {
      Mark { line, start: word.start, end: word.end() }
    } else {
      Mark { line, start: 0, end: session.list.line(line)?.text.size else 0 }
    }
  })
}

// Puts the caret at the start of a line, ready to mend it.
pub fn go_to_line(number: Size) {
  before = session.text.lines()[..number - 1]
  Window.place_caret(field_id, before.map(line => "{line}\n").join(""))
  Window.focus(field_id)
}
