// The list of drawings that were replaced.
import ./controls { Thumbnail }
import ./design { Design }
import ./keeping
import ./studio

pub view EarlierDrawings() {
  // The button goes, so the focus follows its drawing to the sheet.
  fn choose(design: Design, place: Size) {
    studio.bring_back(design, place)
    Window.focus("surface")
  }

  if not keeping.earlier.designs.is_empty() {
    <section class="earlier">
      <h2>"Earlier drawings"</h2>
      <ul>
        for place, design in keeping.earlier.designs key place {
          <li>
            <button
              class="plain"
              aria-label="Earlier drawing {place + 1}, in {design.ink.label}"
              style.background-color={design.ink.paper}
              style.color={design.ink.line}
              on.click={choose(design, place)}
            >
              <Thumbnail cues={design.cues}/>
            </button>
          </li>
        }
      </ul>
    </section>
  }
}
