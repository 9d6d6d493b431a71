// The advice about the frame rate, and the evidence for it.
import fields
import icons { Icon }
import extra/data_table
import ./phrases
import ./rates { Fit }
import ./session
import ./timecode { Rate }

pub view RateAdvice() {
  if session.better_fit is some(better) {
    <div class="advice" role="alert">
      <Icon name={icons.gauge}/>
      <p>
        <strong>"This looks like {better.rate.title}."</strong>
        " {evidence(session.fit)} {evidence(better)}{doubt(better)}"
      </p>
      <button class="primary" on.click={session.set_rate(better.rate)}>
        "Switch to {better.rate.title}"
      </button>
    </div>
  }
}

fn evidence(fit: Fit) -> Text {
  var parts = List<Text>()
  if fit.impossible > 0 {
    parts.push("{events_have(fit.impossible)} a timecode that can't exist")
  }

  if fit.mismatched > 0 {
    parts.push("{events_have(fit.mismatched)} durations that differ")
  }

  if fit.on_drop_reels > 0 {
    parts.push("{fit.on_drop_reels.with_noun("event is", "events are")} on a drop-frame reel")
  }

  if fit.contradicts { parts.push("the counting isn't what the list says") }
  if parts.is_empty() { parts.push("nothing speaks against it") }
  "At {fit.rate.title}, {phrases.series(parts)}."
}

fn events_have(count: Int) -> Text { count.with_noun("event has", "events have") }

fn doubt(fit: Fit) -> Text {
  rivals: List<Text> = rates.rivals(fit, session.fits).map(rate => rate.title)
  if rivals.is_empty() { return "" }
  " It could equally be {phrases.series(rivals, last_word: "or")}, so check the project's settings."
}

data Row { rate: Rate, impossible: Int, mismatched: Int, setting: Text, verdict: Text }
Row is fields.Fields

fn row_of(fit: Fit) -> Row {
  Fit { rate, impossible, mismatched, .. } = fit
  is_best = session.fits.all(other => fit.faults() <= other.faults())
  verdict = if fit.faults() == 0 { "Fits" } else if is_best { "Closest" } else { "" }
  Row { rate, impossible, mismatched, setting: setting_of(fit), verdict }
}

fn setting_of(fit: Fit) -> Text {
  if fit.on_drop_reels > 0 {
    return "Disagrees with {fit.on_drop_reels.with_noun("event")}"
  }

  if session.list.mode is none { return "Not stated" }
  if fit.contradicts { "Disagrees" } else { "Agrees" }
}

pub view RatePanel() {
  live columns = [
    data_table.column("rate", "Rate", sortable: false),
    data_table.column("verdict", "Verdict", sortable: false),
    data_table.column("impossible", "Events with impossible timecodes", numeric: true),
    data_table.column("mismatched", "Events whose durations differ", numeric: true),
    data_table.column("setting", "Drop-frame setting", sortable: false),
  ]
  live rows = session.fits.map(row_of)
  live table = data_table.table(@rows, row => row.rate.name, @columns)

  <p class="conclusion">
    {evidence(session.fit)}
    if session.better_fit is none { {doubt(session.fit)} }
  </p>
  <data_table.Table table={@table} label="How each rate fits" class="rates">
    view cell(row, field) {
      match field {
        "rate" => if row.rate == session.rate {
          <b>"{row.rate.title} (in use)"</b>
        } else {
          <button
            class="link"
            aria-label="Use {row.rate.title}"
            on.click={session.set_rate(row.rate)}
          >
            {row.rate.title}
          </button>
        }
        "verdict" => if not row.verdict.is_empty() {
          <span class="badge success">{row.verdict}</span>
        }
        else => "{@table.cell_text(row, field)}"
      }
    }
  </data_table.Table>
  <p class="hint">
    "A list doesn't state its frame rate, so it's counted at each one. "
    "Rates that share a row label their frames alike, and give the same counts."
  </p>
}
