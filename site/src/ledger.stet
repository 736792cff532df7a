// The list of serpents, and a chart of one serpent's skins.
import ./impressions { Impression, impression_of }
import ./inspector
import ./serpent { Phase }
import ./settings
import ./sheet { most_serpents }
import ./stage

const names: List<Text> = [
  "Ouroboros", "Jörmungandr", "Mehen", "Shesha", "Ladon", "Níðhöggr", "Python", "Vasuki", "Apep",
  "Tiamat",
]

const generations: List<Text> = ["", " II", " III", " IV"]

expect names.size * generations.size == most_serpents

fn name_of(index: Int) -> Text { names[index % names.size] + generations[index / names.size] }

table label_of(phase: Phase) -> Str {
  :tightening => "Tightening"
  :tiny       => "Tiny"
  :held       => "Held tight"
}

fn centimeters(length: F64) -> Text { "{(length / 10.0).to_fixed(1)} cm" }

pub view Ledger() {
  live serpents = stage.session.sheet.serpents

  <section class="serpents">
    <h2>"Serpents"</h2>
    if @serpents.is_empty() {
      <p class="muted">"None yet. Each loop that you draw is listed here."</p>
    }
    <ul>
      for index, serpent in @serpents key index {
        <Entry
          index={index}
          phase={serpent.phase}
          skins={serpent.skins.all.size}
          length={centimeters(serpent.length())}
        />
      }
    </ul>
  </section>
  if @serpents.get(inspector.serpent_index) is some(serpent) {
    <SkinChart impression={impression_of(serpent, inspector.serpent_index)}/>
  }
}

view Entry(index: Int, phase: Phase, skins: Int, length: Str) {
  <li>
    <button
      class="plain"
      aria-pressed={inspector.serpent_index == index}
      on.click={inspector.choose_serpent(index)}
    >
      <span class="name">{name_of(index)}</span>
      <span class="phase phase-{phase.name}">{label_of(phase)}</span>
      <small class="count">{skins.with_noun("skin", "skins")}</small>
      <small class="length number">{length}</small>
    </button>
  </li>
}

// Each bar is as tall as its skin is long, and has that skin's color.
view SkinChart(impression: Impression) {
  live count = impression.skins.size
  live shown = inspector.traced else impression.skins[@count - 1]
  live slots = if impression.is_finished {
    F64(@count)
  } else {
    max(impression.full_count.ceil(), F64(@count))
  }

  <section class="skins">
    <h2>"{name_of(impression.number - 1)}’s skins"</h2>
    <svg
      viewBox="0 0 {@slots} 100"
      preserveAspectRatio="none"
      role="img"
      aria-label="The length of each skin"
    >
      for skin in impression.skins key skin.number {
        color = settings.ink.shade(impression.tone(skin)).contrasted(0.15)
        height = 100.0 * skin.length / impression.skins[0].length
        <rect
          class.traced={inspector.traced?.number == skin.number}
          x={skin.number - 1}
          y={100.0 - height}
          width="0.8"
          height={height}
          fill="rgb({color.red} {color.green} {color.blue})"
        />
      }
    </svg>
    <input
      type="range"
      aria-label="Trace a skin"
      min="1"
      max={@count}
      value={@shown.number}
      on.input={inspector.choose_skin(value, @count)}
    />
    <p class="reading">
      <span>"Skin {@shown.number} of {@count}"</span>
      <span class="number">{centimeters(@shown.length)}</span>
    </p>
    <small class="muted">"Slide back to trace a skin on the sheet, which is a meter across."</small>
  </section>
}
