// What the keeper hears, drawn for anyone who can't.
import ./chord { name_of_chord }
import ./color { height_in_chord, hue_of }
import ./describe
import ./ear
import ./game
import ./goals { notes_of }
import ./hearing { stranded }
import ./ribbons { Ribbon, ribbons }

const width = 330
const height = 96.0
const step = 3

pub view Scope() {
  live notes = notes_of(game.tank.school)
  live drawn = ribbons(ear.tones)
  live is_throbbing = not game.jams.is_empty() or @drawn.any(ribbon => ribbon.throbs())
  live loudest = F64(ear.tones.map(tone => tone.loudness).max() else 1)
  live lonely = stranded(game.tank.school, game.layout).map(fish => fish.name())

  <section class="scope" aria-label="Sound of the tank">
    <header>
      <h2 class.throbbing={@is_throbbing}>
        if @is_throbbing { "Throbbing" } else { {name_of_chord(@notes)} }
      </h2>
      <p>"{ear.tones.size} fish, {ear.tones.size} tones"</p>
    </header>
    <svg viewBox="0 0 {width} {height}" role="img" aria-label="One second of the sound">
      for index, ribbon in @drawn key index {
        <path
          class="ribbon pitched"
          style.--hue={hue_of(ribbon.pitch())}
          d={outline(ribbon, @loudest)}
        />
      }
    </svg>
    if game.jams.is_empty() and not @lonely.is_empty() {
      <p class="lonely">{describe.loneliness(@lonely)}</p>
    }
  </section>
}

// A ribbon lies at the height of its pitch. Its thickness grows more slowly than its loudness, so
// that a crowded note doesn't cover its neighbors.
fn outline(ribbon: Ribbon, loudest: F64) -> Text {
  middle = height - 8.0 - (height - 16.0) * height_in_chord(ribbon.pitch())
  scale = 2.5 / (ribbon.loudness_at(0.0) * loudest).sqrt()
  var top = List<Text>(), bottom = List<Text>()
  for x in 0..=width by step {
    half = scale * ribbon.loudness_at(F64(x) / F64(width))
    top.push("{x} {(middle - half).to_fixed(1)}")
    bottom.push("{x} {(middle + half).to_fixed(1)}")
  }

  "M {(top + bottom.reversed()).join(" L ")} Z"
}
