// What's shown on the sheet to draw by. None of it is in the print.
import math { pi, tau }
import ./draft { grid_step }
import ./drafting
import ./geometry { point, polar, sheet_middle, sheet_size }
import ./hand
import ./paths { circle_path, open_path }
import ./settings
import ./spot { Spot }
import ./symmetry { Stroke, Symmetry, rim_radius }

pub view Guides(symmetry: Symmetry, has_grid: Bool) {
  if has_grid {
    <FaintLines class="snap-grid" opacity="0.45" path={grid()}/>
  }
  if symmetry == :mirror {
    <FaintLines
      class="axis"
      path={open_path([point(sheet_middle.x, 0.0), point(sheet_middle.x, sheet_size)])}
    />
  } else if symmetry.has_turns() {
    <FaintLines class="spokes" path={spokes(symmetry.copies)}/>
    <FaintLines class="rim" path={rim}/>
  }
}

fn grid() -> Text {
  var path = ""
  for at in grid_step..sheet_size.to_int_clamped() by grid_step {
    path.add("M{at} 0V{sheet_size}M0 {at}H{sheet_size}")
  }

  path
}

// The first points straight up.
fn spokes(count: Int) -> Text {
  List
    .filled_by(count, i => {
      open_path([
        sheet_middle,
        sheet_middle + polar(rim_radius, tau * F64(i) / F64(count) - pi / 2.0),
      ])
    })
    .join("")
}

const rim = circle_path(sheet_middle, rim_radius)

// They're in both the paper's color and the ink's, so that they show on the darkest skin too.
view FaintLines(path: Str, ...g) {
  <g fill="none" stroke-opacity="0.3" ...>
    <path d={path} stroke={settings.ink.paper} stroke-width="4"/>
    <path d={path} stroke={settings.ink.line} stroke-width="2"/>
  </g>
}

// The stroke that's being made: the draft, and then what's in hand.
pub view Sketch() {
  live drafted = drafting.current.line()

  if hand.trail is some(trail) and not drafting.is_on {
    // A tap would be a pin, and pins aren't copied.
    symmetry = if trail.is_tap() { Symmetry.off } else { settings.symmetry }
    <WetStroke drafted={[]} in_hand={trail.spots} symmetry={symmetry}/>
  } else if hand.trail is not none or not @drafted.is_empty() {
    <WetStroke
      drafted={@drafted}
      in_hand={hand.trail?.piece(drafting.snaps) else []}
      symmetry={settings.symmetry}
    />
    <Corners corners={drafting.current.corners()} symmetry={settings.symmetry}/>
  }
}

// The two parts are drawn apart, so that a long draft isn't worked out again as the hand moves. The
// dotted lines show how the stroke will be closed.
view WetStroke(drafted: List<Spot>, in_hand: List<Spot>, symmetry: Symmetry) {
  <g class="wet-stroke" fill="none" stroke-linecap="round" stroke-linejoin="round">
    if not drafted.is_empty() {
      <g class="draft"><Copies line={drafted} symmetry={symmetry}/></g>
    }
    if not in_hand.is_empty() {
      <g class="in-hand">
        <Copies line={drafted[max(drafted.size - 1, 0)..] + in_hand} symmetry={symmetry}/>
      </g>
    }
    <g stroke={settings.ink.body} stroke-width="4" stroke-dasharray="0 12">
      for i, (from, to) in (Stroke { line: drafted + in_hand, symmetry }).joins() key i {
        <path class="closing" d={open_path([from, to])}/>
      }
    </g>
  </g>
}

// The corners that were tapped are hollow, which tells the person's own line from its copies.
view Corners(corners: List<Spot>, symmetry: Symmetry) {
  for number in 0..symmetry.copies {
    <g
      class="corners"
      fill={if number == 0 { settings.ink.paper } else { settings.ink.body }}
      stroke={settings.ink.body}
      stroke-width="4"
    >
      for i, spot in symmetry.copy_of(corners, number) key i {
        <circle cx={spot.x} cy={spot.y} r={if number == 0 { 8 } else { 4 }}/>
      }
    </g>
  }
}

view Copies(line: List<Spot>, symmetry: Symmetry) {
  live paths = List.filled_by(symmetry.copies, number => {
    open_path(symmetry.copy_of(line, number).map(spot => spot.point()))
  })

  <path d={@paths.join("")} stroke={settings.ink.paper} stroke-width="11"/>
  for i, path in @paths key i {
    <path class="line" d={path} stroke={settings.ink.body} stroke-width="7"/>
  }
}
