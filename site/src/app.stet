// A page that checks an edit decision list, and says which footage the cut relies on.
import uploads
import widgets/toasts
import widgets/tooltips
import ./bench { Bench }
import ./details { Details }
import ./editor { Editor }
import ./findings_panel { FindingsPanel }
import ./opening
import ./primer { Primer }
import ./rate_panel { RateAdvice }
import ./session
import ./summary { Summary }
import ./toolbar { Toolbar }

view Page() {
  <div on.paste={opening.paste(event)}>
    <uploads.DropZone class="page" on.files={opening.open_files(value)}>
      <Toolbar/>
      <main>
        <Summary/>
        <RateAdvice/>
        <div class="desk">
          <Editor/>
          <FindingsPanel/>
        </div>
        if session.film is not none { <Bench/> }
        if session.list.events.is_empty() { <Primer/> }
        if not session.list.lines.is_empty() { <Details/> }
      </main>
    </uploads.DropZone>
    <toasts.ToastList/>
    <tooltips.Tooltips/>
  </div>
}
