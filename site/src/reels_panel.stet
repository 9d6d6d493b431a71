// The footage to keep from each reel.
import fields
import icons { Icon }
import extra/data_table
import widgets/toasts
import ./colors
import ./notices { Notice }
import ./phrases
import ./pull_sheet
import ./reels { Reel }
import ./session
import ./spans { Span }
import ./viewport

data Row { reel: Text, position: Int, repeated: Int, frames: Int }
Row is fields.Fields

live rows = {
  var found = List<Row>()
  for position, reel in session.pull_list {
    found.push(Row {
      reel: reel.name,
      position,
      repeated: spans.total(reel.repeated),
      frames: reel.frames,
    })
  }

  found
}

// Doubt about a sound row can't hide any picture, but a row that can't be read may.
live why_empty = if session.shown_sheet.is_picture_only {
  if session.list.unreadable_lines().is_empty() {
    "This list needs no picture."
  } else {
    "No picture could be worked out."
  }
} else if session.shown_sheet.uncounted.is_empty() {
  "This list needs no footage."
} else {
  "No footage could be worked out."
}

pub view ReelsPanel() {
  live columns = [
    data_table.column("reel", "Reel"),
    data_table.column(
      "ranges",
      "Ranges to keep, with end points excluded",
      sortable: false,
      has_data: false,
    ),
    data_table.column("repeated", "Used again", numeric: true, searchable: false),
    data_table.column("frames", "Frames to keep", numeric: true, searchable: false),
  ]
  live table = data_table.table(@rows, row => row.reel, @columns, default_sort: "reel")

  <div class="panel-tools">
    <session.HandlesField/>
    <label class="picture-only">
      <input
        type="checkbox"
        checked={session.is_picture_only}
        on.change={session.set_picture_only(checked)}
      />
      "Picture only"
    </label>
    <div class="row">
      <data_table.Search table={@table} label="Find a reel"/>
      <button disabled={@rows.is_empty()} on.click={copy_sheet()}>
        <Icon name={icons.clipboard_copy}/>"Copy"
      </button>
      <button class="primary" disabled={@rows.is_empty()} on.click={download_sheet()}>
        <Icon name={icons.download}/>"Download CSV"
      </button>
    </div>
  </div>
  <Notices given={notices.for_pull_list(session.shown_sheet)}/>
  <data_table.Table table={@table} label="Footage to keep" class="reels" empty={@why_empty}>
    view cell(row, field) {
      reel = session.pull_list.get(row.position) else return
      match field {
        "reel" => <ReelName reel={reel}/>
        "ranges" => <Ranges reel={reel}/>
        "repeated" => if row.repeated > 0 { {row.repeated.with_commas()} }
        else => <span class="total">
          <b>{reel.frames.with_commas()}</b><small>{phrases.length(reel.frames, reel.rate)}</small>
        </span>
      }
    }
  </data_table.Table>
  if @rows.size > 10 { <data_table.Footer table={@table}/> }
  <p class="hint">
    "Each reel's bars have their own scale. The striped frames are used by more than one line, and count only once."
  </p>
}

pub view Notices(given: [Notice]) {
  for notice in given {
    <p class="alert" class.warning={notice.kind.is_warning}>{notice.text}</p>
  }
}

pub view ReelName(reel: Reel) {
  <b class="reel" style.--hue={colors.hue(reel.name)}>{reel.name}</b>
}

pub view Ranges(reel: Reel) {
  live longest = reel.ranges.map(range => range.size()).max() else 1
  live pieces = reel.pieces()

  <ul class="ranges" style.--hue={colors.hue(reel.name)}>
    for piece in @pieces key piece.range.start {
      range = piece.range
      <li>
        <code>"{reel.rate.timecode(range.start)} → {reel.rate.timecode(range.end)}"</code>
        <span class="size">{phrases.frames(range.size())}</span>
        <Bar range={range} repeated={piece.repeated} longest={@longest}/>
        <small>{phrases.lines(piece.lines)}</small>
      </li>
    }
    if notices.more_needed(reel) is some(more) { <li class="unsure danger">{more}</li> }
  </ul>
}

view Bar(range: Span, repeated: [Span], longest: Int) {
  <div class="bar" style.width="{100.0 * F64(range.size()) / F64(longest)}%">
    for part in repeated key part.start {
      left = viewport.percent(part.start, range)
      <div
        class="again"
        style.left="{left}%"
        style.width="{viewport.percent(part.end, range) - left}%"
      ></div>
    }
  </div>
}

action copy_sheet() {
  skip if running

  if await Clipboard.write(pull_sheet.text(session.shown_sheet)) {
    toasts.show("The pull list is copied.", kind: :success)
  } else {
    toasts.show("This browser wouldn't copy it. Download it instead.", kind: :error)
  }
}

fn download_sheet() {
  sheet = session.shown_sheet
  Files.download(
    Files.from_bytes("{sheet.title} pull list.csv", "text/csv", pull_sheet.spreadsheet(sheet))
  )
}
