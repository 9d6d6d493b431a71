// The bar along the top of the page.
import icons { Icon }
import uploads
import widgets/menus
import ./examples { Example }
import ./opening
import ./session
import ./timecode { Rate }

pub view Toolbar() {
  <header class="toolbar dark">
    <span class="name"><Icon name={icons.clapperboard}/>"Edit List Decoder"</span>
    <div class="actions">
      <button class="ghost" on.click={opening.start_new_list()}>
        <Icon name={icons.file_plus}/>"New list"
      </button>
      <uploads.FileButton class="ghost" multiple={false} on.files={opening.open_files(value)}>
        <Icon name={icons.folder_open}/>"Open a file"
      </uploads.FileButton>
      <menus.Menu class="ghost">
        view label() { <Icon name={icons.film}/>"Examples" }
        for example in Example.all {
          <menus.MenuItem on.click={opening.open_example(example)}>{example.title}</menus.MenuItem>
        }
      </menus.Menu>
    </div>
    <label class="rate">
      "Frame rate"
      <select value={session.rate} on.change={session.set_rate(value)}>
        for rate in Rate.all {
          <option value={rate.name}>{rate.title}</option>
        }
      </select>
    </label>
  </header>
}
