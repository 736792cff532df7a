// The print: the skins that have been shed. Its colors are all in attributes, so that it looks the
// same in a file of its own.
import ./geometry { sheet_size }
import ./inks { Color, Ink }
import ./paths { closed_path }
import ./serpent { Serpent }
import ./skins { Skin }

// What one serpent has left on the sheet. `full_count` is how many skins it would shed if it were
// never held.
pub data Impression { key number: Int, width: F64, full_count: F64, skins: List<Frozen<Skin>> }

// The widest come first, so that they don't cover those nested inside them.
pub fn impressions_of(serpents: [Serpent]) -> List<Impression> {
  var all = List.filled_by(serpents.size, i => Impression {
    number: i + 1,
    width: serpents[i].width,
    full_count: serpents[i].full_count(),
    skins: serpents[i].skins.all,
  })

  all.sort_with((a, b) => a.width > b.width)
  all
}

pub view Print(impressions: List<Impression>, ink: Ink) {
  <rect width={sheet_size} height={sheet_size} fill={ink.paper}/>
  for impression in impressions {
    <g class="impression" stroke-linejoin="round" stroke-linecap="round">
      <Layers impression={impression} ink={ink}/>
    </g>
  }
}

// A body swells into its bays, and its skins would bury the shape that was drawn. So they're in
// full color only inside that shape, and are a pale wash outside it.
view Layers(impression: Impression, ink: Ink) {
  live shape = closed_path(impression.skins[0].outline)

  <clipPath id="shape-{impression.number}"><path d={@shape}/></clipPath>
  <g class="wash" opacity="0.24"><Bands impression={impression} ink={ink}/></g>
  <g class="bands" clip-path="url(#shape-{impression.number})">
    <Bands impression={impression} ink={ink}/>
  </g>
  <path d={@shape} fill="none" stroke={ink.line} stroke-width="1.8"/>
}

view Bands(impression: Impression, ink: Ink) {
  for skin in impression.skins key skin.number {
    <Band
      skin={skin}
      color={ink.shade(F64(skin.number - 1) / max(impression.full_count - 1.0, 1.0))}
    />
  }
}

view Band(skin: Frozen<Skin>, color: Color) {
  live edge = color.contrasted(0.45)

  <path
    class="skin"
    d={closed_path(skin.outline)}
    fill="rgb({color.red.round()} {color.green.round()} {color.blue.round()})"
    stroke="rgb({@edge.red.round()} {@edge.green.round()} {@edge.blue.round()})"
    stroke-width="0.7"
  />
}
