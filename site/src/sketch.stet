// What's shown on the sheet to draw by. None of it is in the print.
import math { pi, tau }
import ./geometry { point, polar, sheet_middle, sheet_size }
import ./paths { circle_path, open_path }
import ./session { Spot }
import ./settings
import ./symmetry { Stroke, Symmetry, rim_radius }

pub view Guides(symmetry: Symmetry) {
  if symmetry == :mirror {
    <FaintLines
      class="axis"
      path={open_path([point(sheet_middle.x, 0.0), point(sheet_middle.x, sheet_size)])}
    />
  } else if symmetry.has_turns() {
    <FaintLines class="spokes" path={spokes(symmetry.copies)}/>
    <FaintLines class="rim" path={rim}/>
  }
}

// The first points straight up.
fn spokes(count: Int) -> Text {
  List
    .filled_by(count, i => {
      open_path([
        sheet_middle,
        sheet_middle + polar(rim_radius, tau * F64(i) / F64(count) - pi / 2.0),
      ])
    })
    .join("")
}

const rim = circle_path(sheet_middle, rim_radius)

// They're in both the paper's color and the ink's, so that they show on the darkest skin too.
view FaintLines(path: Str, ...g) {
  <g fill="none" stroke-opacity="0.3" ...>
    <path d={path} stroke={settings.ink.paper} stroke-width="4"/>
    <path d={path} stroke={settings.ink.line} stroke-width="2"/>
  </g>
}

// The dotted lines show how the stroke will be closed.
pub view WetStroke(stroke: Stroke) {
  <g class="wet-stroke" fill="none" stroke-linecap="round" stroke-linejoin="round">
    <Copies line={stroke.line} symmetry={stroke.symmetry}/>
    <g stroke={settings.ink.body} stroke-width="4" stroke-dasharray="0 12">
      for i, (from, to) in stroke.joins() key i {
        <path class="closing" d={open_path([from, to])}/>
      }
    </g>
  </g>
}

view Copies(line: List<Spot>, symmetry: Symmetry) {
  live paths = List.filled_by(symmetry.copies, number => {
    open_path(symmetry.copy_of(line, number).map(spot => spot.point()))
  })

  <path d={@paths.join("")} stroke={settings.ink.paper} stroke-width="11"/>
  for i, path in @paths key i {
    <path class="line" d={path} stroke={settings.ink.body} stroke-width="7"/>
  }
}
