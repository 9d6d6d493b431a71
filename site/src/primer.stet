// A key to a row's columns, for someone who has no list open yet.

table Column | sample: Str               | title: Str   | meaning: Str {
  number     | "001"                     | "Event"      | "Its number. You can leave this out."
  reel       | "A001"                    | "Reel"       | "The card that the shot is on."
  tracks     | "V"                       | "Tracks"     | "V is picture, A is sound and B is both."
  transition | "C"                       | "Transition" | "C is a cut, and D 024 is a dissolve."
  source     | "09:14:22:10 09:14:26:15" | "Source"     | "Where it starts and ends on the card."
  record     | "01:00:00:00 01:00:04:05" | "Record"     | "Where it starts and ends in the film."
}

pub view Primer() {
  <section class="panel" aria-labelledby="primer-heading">
    <header>
      <h2 id="primer-heading">"How to read a row"</h2>
      <p>
        "A timecode is hours, minutes, seconds and frames. An end is the first frame that isn't used."
      </p>
    </header>
    <ol class="primer">
      for column in Column.all {
        <li><code>{column.sample}</code><b>{column.title}</b><small>{column.meaning}</small></li>
      }
    </ol>
  </section>
}
