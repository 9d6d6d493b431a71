// The cards in hand, and which of them can go back.
import fields
import icons { Icon }
import extra/data_table { Query }
import widgets/toasts
import ./card_sheet
import ./notices
import ./reels_panel { Notices, Ranges, ReelName }
import ./session
import ./verdicts { Judged, Verdict }

data Row { name: Text, position: Int }
Row is fields.Fields

fn rows_for(names: [Text]) -> List<Row> {
  var rows = List<Row>()
  for position, name in names { rows.push(Row { name, position }) }
  rows
}

pub view CardsPanel() {
  live is_empty = session.judged.is_empty() and session.loose.is_empty()

  <CardsField/>
  <div class="panel-tools">
    <session.HandlesField/>
    <div class="row">
      <button disabled={@is_empty} on.click={copy_verdicts()}>
        <Icon name={icons.clipboard_copy}/>"Copy"
      </button>
      <button class="primary" disabled={@is_empty} on.click={download_verdicts()}>
        <Icon name={icons.download}/>"Download CSV"
      </button>
    </div>
  </div>
  <Notices given={notices.for_cards(session.whole_sheet)}/>
  if not session.judged.is_empty() { <CardTable/> }
  if not session.loose.is_empty() { <LooseTable/> }
}

view CardsField() {
  <div class="entry">
    <label>
      "Cards in hand"
      // The page would take some cards' names for a list, and open it.
      <textarea
        spellcheck="false"
        autocapitalize="off"
        value={session.typed_cards}
        on.input={session.set_cards(value)}
        on.paste={event.stop_propagation()}
      ></textarea>
    </label>
    if session.hand.cards.is_empty() {
      <div class="how">
        <p>
          "Type or paste one card on each line. "
          "A colon may follow, and then reels or files that are on it, divided by commas."
        </p>
        <pre>"A001\nSD 2: C0001.MP4, C0002.MP4"</pre>
        <p>"A001 also takes a reel such as A001C003, but not A0012."</p>
      </div>
    } else {
      <dl class="tally">
        for verdict in Verdict.all {
          <div>
            <dt><Badge verdict={verdict}/></dt>
            <dd>{session.judged.count(card => card.verdict == verdict).with_commas()}</dd>
          </div>
        }
      </dl>
    }
  </div>
  <ul class="bad-lines" aria-live="polite">
    for line in session.hand.bad_lines {
      <li class="danger">
        "Line {line.number}, “{line.text}”, gives no card. {line.mistake.advice}"
      </li>
    }
  </ul>
}

view CardTable() {
  var query = Query { page_size: 100 }

  live columns = [
    data_table.column("name", "Card", sortable: false),
    data_table.column("verdict", "Verdict", cell_class: "card-top", has_data: false),
    data_table.column("why", "Why", cell_class: "wrap", has_data: false),
  ]
  live rows = rows_for(session.judged.map(card => card.name))
  live table = data_table.table(@rows, row => row.name, @columns, @query, on.query: @query = value)

  <data_table.Table table={@table} label="Verdicts" class="verdicts">
    view cell(row, field) {
      card = session.judged.get(row.position) else return
      match field {
        "name" => <b class="card-name">{card.name}</b>
        "verdict" => <span class="verdict"><Badge verdict={card.verdict}/></span>
        else => match card.verdict {
          :keep => <Contents card={card}/>
          :hold => <ul class="reasons">
            for at, reason in card.reasons key at { <li>{card_sheet.why(reason)}</li> }
          </ul>
          :can_go_back => <span class="muted">"This list needs nothing on it."</span>
        }
      }
    }
  </data_table.Table>
  if @rows.size > 10 { <data_table.Footer table={@table} label="Pages of cards"/> }
}

view LooseTable() {
  var query = Query { page_size: 100 }

  live columns = [
    data_table.column("name", "Reel", sortable: false),
    data_table.column("tick", "Elsewhere", cell_class: "card-top", has_data: false),
    data_table.column("ranges", "Ranges", has_data: false),
  ]
  live rows = rows_for(session.loose.map(one => one.reel.name))
  live table = data_table.table(@rows, row => row.name, @columns, @query, on.query: @query = value)

  <div class="panel-tools">
    <hgroup>
      <h3>"On no card"</h3>
      <p>"Add each reel to its card above, or tick it if it's kept elsewhere, as music may be."</p>
    </hgroup>
    <label>
      <input
        type="checkbox"
        checked={session.loose.all(one => one.is_ticked)}
        on.change={session.set_all_ticks(checked)}
      />
      "Tick all as Elsewhere"
    </label>
  </div>
  <data_table.Table table={@table} label="On no card" class="loose">
    view cell(row, field) {
      one = session.loose.get(row.position) else return
      match field {
        "name" => <ReelName reel={one.reel}/>
        "tick" => <label>
          <input
            type="checkbox"
            aria-label="{row.name} is Elsewhere"
            checked={one.is_ticked}
            on.change={session.set_tick(row.name, checked)}
          />
          "Elsewhere"
        </label>
        else => <Ranges reel={one.reel}/>
      }
    }
  </data_table.Table>
  if @rows.size > 10 {
    <data_table.Footer table={@table} label="Pages of reels on no card"/>
  }
}

view Badge(verdict: Verdict) {
  match verdict {
    :keep => <span class="badge danger"><Icon name={icons.lock}/>{verdict.title}</span>
    :hold => <span class="badge warning"><Icon name={icons.hand}/>{verdict.title}</span>
    :can_go_back => <span class="badge success"><Icon name={icons.check}/>{verdict.title}</span>
  }
}

// A card may have hundreds of reels, so they're only drawn when they're asked for.
view Contents(card: Judged) {
  var is_open = false

  live shared = card.kept.count(one => one.is_shared)

  <div class="row">
    <span class="contents">{card_sheet.contents(card, session.whole_sheet)}</span>
    if @shared > 0 { <span class="badge">"{@shared.with_commas()} shared"</span> }
    <button
      class="link"
      aria-label="Ranges on {card.name}"
      aria-expanded={@is_open}
      on.click={@is_open = not @is_open}
    >
      "Ranges"<Icon name={if @is_open { icons.chevron_up } else { icons.chevron_down }}/>
    </button>
  </div>
  if @is_open {
    <ul class="kept">
      for one in card.kept key one.reel.name {
        <li>
          <div class="row">
            <ReelName reel={one.reel}/>
            if one.is_shared { <span class="badge">"Shared"</span> }
          </div>
          <Ranges reel={one.reel}/>
        </li>
      }
    </ul>
  }
}

action copy_verdicts() {
  skip if running

  if await Clipboard.write(card_sheet.text(session.card_verdicts)) {
    toasts.show("The verdicts are copied.", kind: :success)
  } else {
    toasts.show("This browser wouldn't copy them. Download them instead.", kind: :error)
  }
}

fn download_verdicts() {
  written = card_sheet.spreadsheet(session.card_verdicts)
  Files.download(Files.from_bytes("{session.title} cards.csv", "text/csv", written))
}
