// A page that checks an edit decision list, and says which footage the cut relies on.
import uploads
import widgets/toasts
import widgets/tooltips
import ./bench { Bench }
import ./card_sheet
import ./details { Details }
import ./editor { Editor }
import ./findings_panel { FindingsPanel }
import ./opening
import ./primer { Primer }
import ./pull_sheet
import ./rate_panel { RateAdvice }
import ./session
import ./summary { Summary }
import ./toolbar { Toolbar }

// Nothing is copied or downloaded but a whole sheet, which has its warnings.
claim before Clipboard.write(text) {
  pull_sheet.text returned text or card_sheet.text returned text
}

claim before Files.from_bytes(_, _, bytes) {
  (any pull_sheet.spreadsheet returned written { bytes == written.bytes })
    or any card_sheet.spreadsheet returned written { bytes == written.bytes }
}

claim before Files.download(file) { Files.from_bytes returned file }

view Page() {
  <div on.paste={opening.paste(event)}>
    <uploads.DropZone class="page" on.files={opening.open_files(value)}>
      <Toolbar/>
      <main>
        <Summary/>
        <RateAdvice/>
        <div class="desk">
          <Editor/>
          <FindingsPanel/>
        </div>
        if session.film is not none { <Bench/> }
        if session.list.events.is_empty() { <Primer/> }
        <Details/>
      </main>
    </uploads.DropZone>
    <toasts.ToastList/>
    <tooltips.Tooltips/>
  </div>
}
