// Every fish's range and pitch, grouped by where it eats. In murky water it has only their names.
import icons { Icon }
import ./chord { in_hertz, letter_of, pitch_of, top_note }
import ./color { height_in_chord, hue_of }
import ./fish { Fish }
import ./game
import ./layout { Piece, feeder_names, shelter_names }
import ./seating
import ./tank { berths }

pub view Roster() {
  <section class="roster" aria-label="Who eats where">
    if not game.is_murky { <Scale/> }
    for feeder in 0..game.layout.feeders.size { <Sitting feeder={feeder}/> }
  </section>
}

view Scale() {
  <div class="line scale" aria-hidden="true">
    <span></span>
    <span class="track">
      for note in 0..=top_note {
        <b
          class="pitched"
          style.--hue={hue_of(pitch_of(note))}
          style.left="{percent(pitch_of(note))}%"
        >
          {letter_of(note)}
        </b>
      }
    </span>
    <span class="reading">"Hz"</span>
  </div>
}

fn percent(pitch: Int) -> F64 { (100.0 * height_in_chord(pitch)).round_to(1) }

// The shelters whose fish eat at one feeder.
view Sitting(feeder: Int) {
  live shelters = seating.shelters_at(feeder, game.layout)

  <div class="sitting">
    <h2>{Piece.feeder(feeder).title()}</h2>
    if not game.is_murky { <Cautions feeder={feeder}/> }
    if @shelters.is_empty() {
      <p class="unused">"No shelter is nearest to this feeder."</p>
    }
    for shelter in @shelters { <Household shelter={shelter}/> }
  </div>
}

view Cautions(feeder: Int) {
  live squeeze = seating.squeeze(seating.diners_at(feeder, game.tank.school, game.layout))

  if @squeeze is some(squeeze) { <p class="caution">{squeeze.describe()}</p> }
  for other in 0..game.layout.feeders.size {
    if seating.overhears(feeder, other, game.layout) {
      <p class="caution">"Fish here can jam those at {feeder_names[other]}."</p>
    }
  }
}

view Household(shelter: Int) {
  live residents = game.tank.residents(shelter)

  <h3>"{shelter_names[shelter]} · {@residents.size} of {berths}"</h3>
  if game.is_murky {
    <div class="names">
      for fish in @residents {
        <button
          class="small name"
          aria-pressed={game.chosen_id == fish.id}
          on.click={toggle(fish.id)}
        >
          {fish.name()}
        </button>
      }
    </div>
  } else {
    for fish in @residents { <Row fish={fish}/> }
  }
}

// On a small screen the card may be out of sight, so choosing a fish scrolls to it.
fn toggle(id: Int) {
  if game.chosen_id == id { return game.choose(none) }
  game.choose(id)
  Window.scroll_into_view("card")
}

table meaning_of_marks(is_courting: Bool, is_hungry: Bool) -> Str? {
  true  | true  => "Courting · Went hungry"
  true  | false => "Courting"
  false | true  => "Went hungry"
  false | false => none
}

view Row(fish: Fish) {
  live range = fish.voice.range
  live pitch = fish.voice.sounding()
  live is_jammed = game.jams.any(jam => jam.involves(fish.id))
  live is_courting = game.tank.is_courting(fish.id)
  live is_hungry = fish.appetite == :hungry

  <button
    class="plain line pitched"
    class.jammed={@is_jammed}
    style.--hue={hue_of(@pitch)}
    aria-label={fish.name()}
    aria-pressed={game.chosen_id == fish.id}
    data-tip={meaning_of_marks(@is_courting, @is_hungry)}
    data-tip-side="left"
    on.click={toggle(fish.id)}
  >
    <span class="name">
      {fish.name()}
      if @is_courting {
        <span class="courting"><Icon name={icons.heart}/></span>
      }
      if @is_hungry {
        <span class="hungry"><Icon name={icons.frown}/></span>
      }
    </span>
    <span class="track">
      <span
        class="range"
        style.left="{percent(@range.floor())}%"
        style.right="{100.0 - percent(@range.ceiling())}%"
      ></span>
      <span class="dot" style.left="{percent(@pitch)}%"></span>
    </span>
    <span class="reading">{in_hertz(@pitch).to_fixed(0)}</span>
  </button>
}
