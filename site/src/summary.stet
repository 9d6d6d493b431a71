// The list's title, and its main figures.
import ./phrases
import ./session

pub view Summary() {
  live length = session.film?.size() else 0
  live to_keep = if session.shown_sheet.is_picture_only { "Picture to keep" } else { "To keep" }

  <header class="summary">
    <hgroup>
      <h1>
        if session.list.events.is_empty() { "Paste an edit decision list" } else { {session.title} }
      </h1>
      <p>"Check a cut frame by frame, and see what to keep before the cards go back."</p>
    </hgroup>
    if not session.list.events.is_empty() {
      <dl class="figures">
        <Figure name="Running time" value={phrases.length(@length, session.rate)}/>
        <Figure name="Events" value={session.list.events.size.with_commas()}/>
        <Figure name="Reels" value={session.pull_list.size.with_commas()}/>
        <Figure
          name={if session.handles > 0 { "{@to_keep}, with handles" } else { @to_keep }}
          value={session.shown_sheet.total()}
        />
      </dl>
    }
  </header>
}

view Figure(name: Str, value: Str) {
  <div><dt>{name}</dt><dd>{value}</dd></div>
}
