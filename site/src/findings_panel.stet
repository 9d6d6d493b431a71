// The list's problems, each with a way to the lines that cause it.
import icons { Icon }
import ./editor
import ./findings { Finding, Kind }
import ./playhead
import ./session

const most_links = 4

pub view FindingsPanel() {
  <section class="panel findings" aria-labelledby="findings-heading">
    <header>
      <h2 id="findings-heading">"The check"</h2>
      <Verdict/>
    </header>
    <div class="scroller">
      if session.list.events.is_empty() and session.problems.is_empty() {
        <div class="welcome">
          <Icon name={icons.clipboard_paste}/>
          <p>
            "There are no events to check yet. Each needs a reel, "
            "its start and end in the source, and its start and end in the film."
          </p>
        </div>
      } else if session.problems.is_empty() {
        <div class="welcome is-clean">
          <Icon name={icons.circle_check}/>
          <p>
            "Every timecode exists, every duration agrees, and the picture has no gaps or overlaps."
          </p>
        </div>
      }
      <ul>
        for position, finding in session.found key position row_height 72 {
          <FindingRow finding={finding}/>
        }
      </ul>
    </div>
  </section>
}

view Verdict() {
  live count = session.problems.size

  <p role="status">
    if @count > 0 {
      <span class="badge danger">{@count.with_noun("problem", "problems")}</span>
    } else if not session.list.events.is_empty() {
      <span class="badge success">"No problems"</span>
    }
  </p>
}

view FindingRow(finding: Finding) {
  <li class="finding" data-kind={finding.kind}>
    <KindIcon kind={finding.kind}/>
    <div>
      <strong>
        if finding.place is some(place) and session.film is not none {
          <button
            class="plain"
            data-tip="Show on the timeline"
            on.click={playhead.inspect(place, finding.track)}
          >
            {finding.title}
          </button>
        } else {
          {finding.title}
        }
      </strong>
      <p>{finding.detail}</p>
    </div>
    <div class="links">
      for line in finding.lines[..min(finding.lines.size, most_links)] {
        <button class="link" on.click={editor.go_to_line(line)}>"Line {line}"</button>
      }
    </div>
  </li>
}

view KindIcon(kind: Kind) {
  match kind {
    :unreadable => <Icon name={icons.circle_x}/>
    :bad_timecode => <Icon name={icons.timer_off}/>
    :mismatch => <Icon name={icons.equal_not}/>
    :gap => <Icon name={icons.unfold_horizontal}/>
    :overlap => <Icon name={icons.layers_2}/>
    :conflict => <Icon name={icons.triangle_alert}/>
    :note => <Icon name={icons.info}/>
  }
}
