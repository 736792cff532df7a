import widgets/toasts
import widgets/tooltips
import ./commands
import ./controls { Controls }
import ./keepsakes { Keepsakes }
import ./ledger { Ledger }
import ./plate { Plate }
import ./studio
import ./toolbar { Toolbar }

view Page() {
  <main class="studio dark" on.keydown={commands.hear(event)}>
    <header>
      <h1>"The Serpent " <em>"Draws Tighter"</em></h1>
      <p>
        "Draw a loop, as tangled as you like. It will swallow its tail, moving fastest where it bends most, and shed its skins into a print."
      </p>
    </header>
    <section class="stage" aria-label="Drawing">
      <p class="hint" role="status">{studio.hint}</p>
      <Plate/>
      <Toolbar/>
    </section>
    <Controls/>
    <aside class="ledger"><Ledger/><Keepsakes/></aside>
    <toasts.ToastList/>
    <tooltips.Tooltips/>
  </main>
}
