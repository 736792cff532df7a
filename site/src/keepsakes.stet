// The buttons for taking a print away.
import icons { Icon }
import ./keeping
import ./studio

pub view Keepsakes() {
  <section class="keepsakes">
    <h2>"Keep it"</h2>
    <button class="primary" disabled={studio.is_blank} on.click={keeping.download()}>
      <Icon name={icons.download}/>"Download as SVG"
    </button>
    <button disabled={studio.is_blank} on.click={keeping.copy_link()}>
      <Icon name={icons.link}/>"Copy a link"
    </button>
  </section>
}
