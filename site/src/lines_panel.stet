// A table that explains each line of the list, and compares each event's two durations.
import fields
import extra/data_table
import ./edl { Line }
import ./explain
import ./findings { Finding }
import ./playhead
import ./session

data Row {
  line: Int,
  written: Text,
  meaning: Text,
  problems: Text,
  source: Int? = none,
  record: Int? = none,
  comparison: Text = "",
  is_event: Bool = false,
  is_flawed: Bool = false,
}

Row is fields.Fields

type Shown = everything | events | problems

table label(shown: Shown) -> Str {
  :everything => "Every line"
  :events     => "Events"
  :problems   => "Problems"
}

fn rows_of(shown: Shown) -> List<Row> {
  titles = titles_by_line(session.problems)
  session.list.lines
    .map(line => row_of(line, titles.get(line.number)?.join(". ") else ""))
    .filter(row => match shown {
      :everything => true
      :events => row.is_event
      :problems => not row.problems.is_empty()
    })
}

fn titles_by_line(problems: [Finding]) -> Map<Size, List<Text>> {
  var titles = Map<Size, List<Text>>()
  for problem in problems {
    for line in problem.lines { titles.get_or_insert(line, []).push(problem.title) }
  }

  titles
}

fn row_of(line: Line, problems: Str) -> Row {
  meaning = explain.line(line, session.placed)
  row = Row { line: line.number, written: line.text, meaning, problems }
  :event(at) = line.meaning else return row
  cut = session.placed[at]

  Row {
    ..row,
    source: cut.timing.source?.size(),
    record: cut.timing.record?.size(),
    comparison: explain.comparison(cut),
    is_event: true,
    is_flawed: not cut.timing.flaws.is_empty(),
  }
}

pub view LinesPanel() {
  var shown = Shown.everything

  live columns = [
    data_table.column("line", "Line", numeric: true),
    data_table.column("meaning", "What it says", sortable: false, also_shows: [
      "written", "problems",
    ]),
    data_table.column("source", "Source frames", numeric: true),
    data_table.column("record", "Record frames", numeric: true),
    data_table.column("comparison", "Durations", width: 210),
  ]
  live rows = rows_of(@shown)
  live table = data_table.table(@rows, row => "{row.line}", @columns, default_sort: "line")

  <div class="panel-tools">
    <div class="segmented" role="group" aria-label="Lines to show">
      for choice in Shown.all {
        <button aria-pressed={choice == @shown} on.click={@shown = choice}>{label(choice)}</button>
      }
    </div>
    <data_table.Search table={@table} label="Search the lines"/>
  </div>
  <data_table.Table
    table={@table}
    label="Line by line"
    class="lines"
    empty="There are no such lines."
  >
    view cell(row, field) {
      match field {
        "meaning" => <Meaning row={row}/>
        "comparison" => if row.is_event {
          <span class="badge" class.danger={row.is_flawed} class.success={not row.is_flawed}>
            {row.comparison}
          </span>
        }
        else => "{@table.cell_text(row, field)}"
      }
    }
  </data_table.Table>
  <data_table.Footer table={@table}/>
}

view Meaning(row: Row) {
  live cut = session.placed.first_where(placed => placed.event.line == row.line)

  <div class="meaning" class.is-aside={not row.is_event}>
    <code>{row.written}</code>
    <p>
      {row.meaning}
      if @cut is some(cut) and cut.timing.record is some(place) and session.film is not none {
        " "
        <button
          class="link"
          aria-label="Show line {row.line} on the timeline"
          on.click={playhead.inspect(place, cut.main_track())}
        >
          "Show"
        </button>
      }
    </p>
    if not row.problems.is_empty() { <p class="danger">"{row.problems}."</p> }
  </div>
}
