import widgets/toasts
import ./examples { Example }
import ./hand
import ./plate { Plate }
import ./studio

view Page() {
  <main class="studio dark" on.keydown.escape={hand.cancel()}>
    <header>
      <h1>"The Serpent Draws Tighter"</h1>
      for example in Example.all {
        <button on.click={studio.show_example(example)}>{example.label}</button>
      }
      <button on.click={studio.toggle_pause()}>
        if studio.is_paused { "Play" } else { "Pause" }
      </button>
    </header>
    <Plate/>
    <toasts.ToastList/>
  </main>
}
