// A page that checks an edit decision list, and says which footage the cut relies on.
import widgets/tooltips
import ./bench { Bench }
import ./editor { Editor }
import ./findings_panel { FindingsPanel }
import ./lines_panel { LinesPanel }
import ./session
import ./summary { Summary }
import ./toolbar { Toolbar }

view Page() {
  <div class="page">
    <Toolbar/>
    <main>
      <Summary/>
      <div class="desk">
        <Editor/>
        <FindingsPanel/>
      </div>
      if session.film is not none { <Bench/> }
      if not session.list.lines.is_empty() {
        <section class="panel details"><LinesPanel/></section>
      }
    </main>
    <tooltips.Tooltips/>
  </div>
}
