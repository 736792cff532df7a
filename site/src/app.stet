import widgets/toasts
import widgets/tooltips
import ./address  // For its task, which opens links.
import ./clock    // For its tasks, which move the serpents.
import ./commands
import ./controls { Controls }
import ./dialogs { Explanation }
import ./draft_bar { DraftBar }
import ./drafting
import ./earlier { EarlierDrawings }
import ./hint { Hint }
import ./history
import ./keeping
import ./keepsakes { Keepsakes }
import ./ledger { Ledger }
import ./plate { Plate }
import ./studio
import ./toolbar { Toolbar }

// Every save goes through the function that reports a failure.
claim never uses Storage.set except [keeping.save]

// A draft changes only by a revision, Hatch, Undo or Redo.
claim never uses drafting.replace_with except [
  studio.revise_draft,
  studio.hatch_draft,
  history.step_back,
  history.step_forward,
]

view Page() {
  var is_explaining = false

  <main class="studio dark" on.keydown={commands.hear(event)}>
    <header>
      <h1>"The Serpent " <em>"Draws Tighter"</em></h1>
      <p>
        "Draw a loop, as tangled as you like. It will swallow its tail, moving fastest where it bends most, and shed its skins into a print. "
        <button class="link" on.click={@is_explaining = true}>"How it works"</button>
      </p>
    </header>
    <section class="stage" aria-label="Drawing">
      <Hint/>
      <Plate/>
      <DraftBar/>
      <Toolbar/>
    </section>
    <Controls/>
    <aside class="ledger"><Ledger/><Keepsakes/><EarlierDrawings/></aside>
    if @is_explaining { <Explanation on.close={@is_explaining = false}/> }
    <toasts.ToastList/>
    <tooltips.Tooltips/>
  </main>
}
