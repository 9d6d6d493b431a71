// A page that checks an edit decision list, and says which footage the cut relies on.
import widgets/tooltips
import ./bench { Bench }
import ./editor { Editor }
import ./findings_panel { FindingsPanel }
import ./session
import ./summary { Summary }
import ./toolbar { Toolbar }

view Page() {
  <div class="page">
    <Toolbar/>
    <main>
      <Summary/>
      <div class="desk">
        <Editor/>
        <FindingsPanel/>
      </div>
      if session.film is not none { <Bench/> }
    </main>
    <tooltips.Tooltips/>
  </div>
}
