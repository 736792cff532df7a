// The draft's switch and buttons, right under the sheet.
import ./drafting
import ./stage
import ./studio

pub view DraftBar() {
  live is_empty = drafting.current.is_empty()

  // The buttons are disabled once the draft is empty, so the focus goes back to the sheet.
  fn keep_focus() {
    if drafting.current.is_empty() { Window.focus("surface") }
  }

  <div class="draft-bar" class.on={drafting.is_on} role="group" aria-label="Drafting">
    <div class="row">
      <label>
        <input
          type="checkbox"
          role="switch"
          checked={drafting.is_on}
          disabled={not @is_empty}
          on.change={drafting.switch(checked)}
        />
        "Draft"
      </label>
      <label>
        <input
          type="checkbox"
          checked={drafting.snaps}
          disabled={not drafting.is_on}
          on.change={drafting.set_snaps(checked)}
        />
        "Snap"
      </label>
    </div>
    <div class="row">
      <button
        class="ghost"
        disabled={@is_empty}
        on.click={
          studio.revise_draft(:take_back)
          keep_focus()
        }
      >
        "Take back"
      </button>
      <button
        class="ghost"
        disabled={@is_empty}
        on.click={
          studio.revise_draft(:discard)
          keep_focus()
        }
      >
        "Discard"
      </button>
      <button
        class="primary"
        disabled={@is_empty or stage.is_returning}
        on.click={
          studio.hatch_draft()
          keep_focus()
        }
      >
        "Hatch"
      </button>
    </div>
  </div>
}
