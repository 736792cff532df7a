// The things that sit on top of the print.
import ./anatomy { anatomy_of, trunk_width }
import ./geometry { Point, middle }
import ./inks { Ink }
import ./paths { closed_path, open_path, pair }
import ./serpent { Serpent }

const ivory: Literal = "#fff4d6"
const dark: Literal = "#1d1210"

// The living pass over the tiny ones.
pub view Figures(serpents: List<Serpent>, pins: List<Point>, ink: Ink) {
  for i, serpent in serpents key i {
    if serpent.phase == :tiny { <TinyFigure beads={serpent.body.beads} ink={ink}/> }
  }
  for i, serpent in serpents key i {
    if serpent.phase != :tiny { <SerpentFigure beads={serpent.body.beads} ink={ink}/> }
  }
  for i, pin in pins key i { <PinFigure at={pin}/> }
}

view SerpentFigure(beads: List<Point>, ink: Ink) {
  live parts = anatomy_of(beads)
  live trunk = open_path(@parts.trunk)
  live tail = closed_path(@parts.tail_outline)
  live scale = @parts.scale

  <g class="serpent" fill="none" stroke-linecap="round" stroke-linejoin="round">
    <path class="trunk" d={@trunk} stroke={dark} stroke-width={trunk_width * @scale + 3.0}/>
    <path d={@tail} stroke={dark} stroke-width="3"/>
    <path d={@tail} fill={ink.body}/>
    <path d={@trunk} stroke={ink.body} stroke-width={trunk_width * @scale}/>
    <g stroke-linecap="butt" stroke-dashoffset={-30.0 * @scale}>
      <path
        d={@trunk}
        stroke={ivory}
        stroke-width={trunk_width * @scale}
        stroke-dasharray="{12.0 * @scale} {22.0 * @scale}"
      />
      <path
        d={@trunk}
        stroke={dark}
        stroke-width={trunk_width * @scale}
        stroke-dasharray="0 {3.0 * @scale} {6.0 * @scale} {25.0 * @scale}"
      />
    </g>
    <g transform="translate({pair(@parts.head)}) rotate({@parts.head_degrees.to_fixed(1)}) scale({1.2 * @scale})">
      <Head ink={ink}/>
    </g>
  </g>
}

// A tiny serpent is too small for its bands to be seen.
view TinyFigure(beads: List<Point>, ink: Ink) {
  <g class="serpent tiny" transform="translate({pair(middle(beads))})" fill="none">
    <circle r="9" stroke={dark} stroke-width="4.6"/>
    <circle r="9" stroke={ink.body} stroke-width="3"/>
    <g transform="translate(0 -9) rotate(180) scale(0.26)"><Head ink={ink}/></g>
  </g>
}

// It faces right, with its jaws closed round the tail.
view Head(ink: Ink) {
  <path
    d="M-19-5.5C-12-7-10-16 1-15.5S20-11 27-6Q28-3.5 25-3L11 0 25 3Q28 3.5 27 6C20 11 12 15 1 15.5S-12 7-19 5.5"
    fill={ink.body}
    stroke={dark}
    stroke-width="1.8"
  />
  <path d="M-12 0-5-4.5 2 0-5 4.5ZM19-4.4 21.5 1 23.5-3.5ZM19 4.4 21.5-1 23.5 3.5Z" fill={ivory}/>
  for side in [-1, 1] {
    <g transform="scale(1 {side}) translate(7 8.6) rotate(-14)">
      <ellipse rx="5.2" ry="3.7" fill="#ffd75e" stroke={dark} stroke-width="1.2"/>
      <ellipse rx="3.4" ry="1.3" fill={dark}/>
    </g>
  }
}

view PinFigure(at: Point) {
  <g class="pin" transform="translate({pair(at)})">
    <circle cx="2" cy="3" r="8" fill={dark} opacity="0.35"/>
    <circle r="7.5" fill="#e8bb52" stroke={dark} stroke-width="1.5"/>
    <circle cx="-2.2" cy="-2.4" r="2.4" fill={ivory}/>
  </g>
}
