// The sheet as it's shown. The print is a layer of its own, so that it isn't painted again each
// time that a serpent moves.
import ./drafting
import ./figures { Figures }
import ./geometry { sheet_size }
import ./hand
import ./impressions { impressions_of, layers_of }
import ./inspector
import ./paths { closed_path }
import ./print { Print }
import ./settings
import ./sketch { Guides, Sketch }
import ./stage

pub view Plate() {
  live impressions = impressions_of(stage.session.sheet.serpents)
  live nestings = stage.session.sheet.nestings
  live layers = layers_of(@impressions, @nestings)
  live is_drawing =
    not drafting.current.is_empty() or (hand.trail is some(trail) and not trail.is_tap())

  <div
    class="plate"
    class.making-way={@is_drawing and stage.is_opening}
    style.background-color={settings.ink.paper}
  >
    <svg class="print-layer" viewBox="0 0 {sheet_size} {sheet_size}" aria-hidden="true">
      <g id="print">
        <Print layers={@layers} ink={settings.ink} pattern={settings.pattern}/>
      </g>
    </svg>
    <svg
      id="surface"
      class.could-grip={hand.could_grip}
      class.gripping={hand.is_gripping}
      viewBox="0 0 {sheet_size} {sheet_size}"
      role="application"
      tabindex="0"
      on.keydown={hand.press_key(event)}
      on.blur={hand.put_pen_away()}
      aria-label="The sheet. Press an arrow key to draw with the keyboard."
      on.pointerdown={hand.press(event)}
      on.pointermove={hand.drag(event)}
      on.pointerup={hand.release(event)}
      on.pointercancel={hand.interrupt(event)}
    >
      <Guides symmetry={settings.symmetry} has_grid={drafting.is_on and drafting.snaps}/>
      if inspector.traced is some(skin) { <Tracing outline={closed_path(skin.outline)}/> }
      <g id="figures">
        <Figures serpents={stage.session.sheet.serpents} pins={hand.shown_pins} ink={settings.ink}/>
      </g>
      <Sketch/>
      if hand.cursor is some(spot) { <circle class="cursor" cx={spot.x} cy={spot.y} r="12"/> }
    </svg>
  </div>
}

view Tracing(outline: Str) {
  <g fill="none" stroke-linejoin="round">
    <path d={outline} stroke="#1d1210" stroke-width="7"/>
    <path class="tracing" d={outline} stroke="#fff" stroke-width="3.5"/>
  </g>
}
