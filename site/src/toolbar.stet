// The bar along the top of the page.
import icons { Icon }
import ./session
import ./timecode { Rate }

pub view Toolbar() {
  <header class="toolbar dark">
    <span class="name"><Icon name={icons.clapperboard}/>"Edit List Decoder"</span>
    <label class="rate">
      "Frame rate"
      <select value={session.rate} on.change={session.set_rate(value)}>
        for rate in Rate.all {
          <option value={rate.name}>{rate.title}</option>
        }
      </select>
    </label>
  </header>
}
