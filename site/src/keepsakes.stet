// The buttons for admiring a print, and taking it away.
import icons { Icon }
import ./dialogs { CloseLook }
import ./sharing
import ./stage

pub view Keepsakes() {
  var is_looking = false
  var is_skins_only = false

  <section class="keepsakes">
    <h2>"Keep it"</h2>
    <button class="primary" disabled={stage.is_blank} on.click={sharing.download(@is_skins_only)}>
      <Icon name={icons.download}/>"Download as SVG"
    </button>
    <label><input type="checkbox" checked={edit @is_skins_only}/>"Skins only"</label>
    <button disabled={stage.is_blank} on.click={sharing.copy_link()}>
      <Icon name={icons.link}/>"Copy a link"
    </button>
    <button disabled={stage.is_blank} on.click={@is_looking = true}>
      <Icon name={icons.zoom_in}/>"Look closer"
    </button>
  </section>
  if @is_looking { <CloseLook on.close={@is_looking = false}/> }
}
