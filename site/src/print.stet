// The print: the skins that have been shed. Its colors are all in attributes, so that it looks the
// same in a file of its own.
import ./geometry { sheet_size }
import ./impressions { Layer }
import ./inks { Color, Ink }
import ./paths { closed_path }
import ./patterns { Pattern }
import ./skins { Skin }

pub view Print(layers: List<Layer>, ink: Ink, pattern: Pattern) {
  <rect class="paper" width={sheet_size} height={sheet_size} fill={ink.paper}/>
  for layer in layers key (layer.impression.number, layer.from) {
    <Skins layer={layer} ink={ink} pattern={pattern}/>
  }
}

// A body swells into its bays, and its skins would bury the shape that was drawn. So they're in
// full color only inside that shape, and are faint outlines outside it. The shape itself goes with
// the serpent's first layer.
view Skins(layer: Layer, ink: Ink, pattern: Pattern) {
  live impression = layer.impression
  live shape = closed_path(@impression.skins[0].outline)

  <g class="impression" stroke-linejoin="round">
    if layer.from == 0 {
      <clipPath id="shape-{@impression.number}"><path d={@shape}/></clipPath>
    }
    <g fill="none" stroke={ink.line} stroke-opacity="0.3" stroke-width="0.7">
      for skin in @impression.skins[layer.from..layer.to] key skin.number { <Ghost skin={skin}/> }
    </g>
    <g clip-path="url(#shape-{@impression.number})" stroke-width="0.7">
      for skin in @impression.skins[layer.from..layer.to] key skin.number {
        <Band skin={skin} color={ink.shade(@impression.tone(skin))} pattern={pattern}/>
      }
    </g>
    if layer.from == 0 {
      <path d={@shape} fill="none" stroke={ink.line} stroke-width="2"/>
    }
  </g>
}

view Ghost(skin: Frozen<Skin>) {
  <path d={closed_path(skin.outline)}/>
}

view Band(skin: Frozen<Skin>, color: Color, pattern: Pattern) {
  live outline = closed_path(skin.outline)
  live marks = pattern.path(skin)
  live edge = color.deepened(0.4)
  live mark = color.contrasted(pattern.contrast)

  <g class="band" stroke="rgb({@edge.red} {@edge.green} {@edge.blue})">
    <path class="skin" d={@outline} fill="rgb({color.red} {color.green} {color.blue})"/>
    <path
      class="marks"
      d={@marks}
      fill="rgb({@mark.red} {@mark.green} {@mark.blue})"
      stroke-opacity={pattern.edging}
    />
  </g>
}
