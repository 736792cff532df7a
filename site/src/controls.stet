// The choices beside the sheet.
import ./examples { Example }
import ./geometry { sheet_size }
import ./inks { Ink }
import ./paths { closed_path }
import ./patterns { Pattern }
import ./serpent { Spacing }
import ./session { Cue }
import ./settings
import ./spot { Spot }
import ./stage
import ./studio
import ./symmetry { Symmetry }

pub view Controls() {
  <div class="controls">
    <label class="symmetry">
      <span>"Symmetry"</span>
      <select value={settings.symmetry} on.change={settings.set_symmetry(value)}>
        for symmetry in Symmetry.all {
          <option value={symmetry.name}>{symmetry.label}</option>
        }
      </select>
    </label>
    <Choices title="Start from" class="examples">
      for example in Example.all {
        <button class="plain" on.click={studio.show_example(example)}>
          <Thumbnail cues={example.cues(3)}/>
          {example.label}
        </button>
      }
    </Choices>
    <Choices title="Ink" class="inks">
      for ink in Ink.all {
        <button
          class="plain"
          aria-label={ink.label}
          data-tip={ink.label}
          aria-pressed={settings.ink == ink}
          on.click={studio.set_ink(ink)}
        >
          <Swatch ink={ink}/>
        </button>
      }
    </Choices>
    <Choices title="Skin pattern" class="segmented">
      for pattern in Pattern.all {
        <button aria-pressed={settings.pattern == pattern} on.click={studio.set_pattern(pattern)}>
          {pattern.label}
        </button>
      }
    </Choices>
    <Choices title="Shed (starts the print again)" class="segmented">
      for spacing in Spacing.all {
        <button
          aria-pressed={stage.session.spacing == spacing}
          on.click={studio.set_spacing(spacing)}
        >
          {spacing.label}
        </button>
      }
    </Choices>
  </div>
}

view Choices(title: Str, children: view(), ...div) {
  <fieldset>
    <legend>{title}</legend>
    <div ...>children()</div>
  </fieldset>
}

pub view Thumbnail(cues: List<Cue>) {
  <svg viewBox="0 0 {sheet_size} {sheet_size}" aria-hidden="true">
    for i, cue in cues key i {
      if cue.change is :draw(stroke) {
        for k, outline in stroke.outlines() key k { <path d={closed_path(outline)}/> }
      }
    }
    for i, spot in pin_marks(cues) key i { <circle cx={spot.x} cy={spot.y} r="30"/> }
  </svg>
}

// A pin that was pulled keeps its mark, and one that was moved takes its mark along.
fn pin_marks(cues: [Cue]) -> List<Spot> {
  var marks = List<Spot>()
  for cue in cues {
    match cue.change {
      :draw(_) => continue
      :add_pin(spot) | :pull_pin(spot) => marks.push(spot)
      :move_pin(from, to) => if marks.find_last_where(it => it == from) is some(i) { marks[i] = to }
    }
  }

  marks
}

view Swatch(ink: Ink) {
  <svg viewBox="-20 -20 40 40" aria-hidden="true">
    <circle r="20" fill={ink.paper}/>
    for ring in 0..5 {
      color = ink.shade(F64(ring) / 4.0)
      <circle r={17 - 3 * ring} fill="rgb({color.red} {color.green} {color.blue})"/>
    }
  </svg>
}
