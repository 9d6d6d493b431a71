// The field that holds the list, with its problems marked.
import browser
import extra/code_view { Mark }
import ./findings { Finding }
import ./opening
import ./session

pub const field_id = "list"

pub view Editor() {
  <section class="panel editor" aria-labelledby="editor-heading">
    <header>
      <h2 id="editor-heading">"The list"</h2>
      if session.is_example {
        <p>"This is an example. Paste your own list, or edit this one."</p>
      } else {
        <p>"It's checked as you type, and never leaves this browser."</p>
      }
    </header>
    <session.ListField
      id={field_id}
      key={session.lists_opened}
      aria-label="Edit decision list"
      placeholder="Paste a CMX 3600 list, or rows of a reel and four timecodes."
      marks={session.problems.flat_map(marks_for)}
      on.paste={opening.paste_in_field(event)}
    />
  </section>
}

fn marks_for(finding: Finding) -> List<Mark> {
  finding.lines.map(line => {
    if finding.word is some(word) {
      Mark { line, start: word.start, end: word.end() }
    } else {
      Mark { line, start: 0, end: session.list.line(line)?.text.size else 0 }
    }
  })
}

// Puts the caret at the start of a line, ready to mend it.
pub action go_to_line(number: Size) {
  restart if running

  lines = session.text.split('\n').list()
  Window.focus(field_id)
  Window.place_caret(field_id, lines[..number - 1].map(line => "{line}\n").join(""))

  // A browser doesn't scroll to a caret that the page has moved.
  await next_draw()
  box = document.query_selector(".editor .code-field") else return
  line_middle = (F64(number) - 0.5) / F64(lines.size) * F64(box.scroll_height)
  box.scroll_top = line_middle - F64(box.client_height) / 2.0
  box.scroll_left = 0
  box.scroll_into_view(block: :nearest)
}
