import ./examples { Example }
import ./plate { Plate }
import ./studio

view Page() {
  <main class="studio dark">
    <header>
      <h1>"The Serpent Draws Tighter"</h1>
      for example in Example.all {
        <button on.click={studio.show_example(example)}>{example.label}</button>
      }
      <button on.click={studio.toggle_pause()}>
        if studio.is_paused { "Play" } else { "Pause" }
      </button>
    </header>
    <Plate/>
  </main>
}
