// The fish that the keeper has chosen, and what can be done with it.
import icons { Icon }
import ./chord { in_hertz }
import ./color { hue_of }
import ./courtship { mate_of }
import ./describe
import ./ear
import ./fish { Fish }
import ./game
import ./hearing { signals_at }
import ./layout { feeder_names, shelter_names }
import ./questions

pub view Card() {
  <section id="card" class="fish-card" aria-label="Chosen fish" tabindex="-1">
    if game.chosen is some(fish) {
      if game.is_murky { <Silhouette fish={fish}/> } else { <Portrait fish={fish}/> }
      <div class="care">
        <Homes fish={fish}/>
        if game.call is none {
          <Mates fish={fish}/>
          <p class="muted prospects">{describe.prospects(fish, game.tank)}</p>
        }
      </div>
      <div class="extras">
        <button
          class="small"
          aria-pressed={ear.is_listening_close}
          on.click={ear.toggle_listening_close()}
        >
          <Icon name={icons.ear}/>"Listen close"
        </button>
        <button
          class="small"
          aria-pressed={ear.is_singling_out}
          on.click={ear.toggle_singling_out()}
        >
          <Icon name={icons.focus}/>"Single out"
        </button>
        if game.call is none {
          <button
            class="ghost small"
            disabled={game.tank.school.size <= 2}
            on.click={questions.ask_to_give_away(fish.id)}
          >
            "Give away…"
          </button>
        }
      </div>
      <button class="ghost icon small close" aria-label="Close" on.click={game.choose(none)}>
        <Icon name={icons.x}/>
      </button>
    } else {
      <Hints/>
    }
  </section>
}

view Hints() {
  <ul class="hints">
    <li>
      <Icon name={icons.fish}/>
      <b>"Meet a fish"</b>
      if game.call is none {
        "Click one to pair it up, or drag it to another shelter."
      } else {
        "Click one to listen close for throbs or single out its hum, or drag it to another shelter."
      }
    </li>
    <li>
      <Icon name={icons.move}/>
      <b>"Arrange the tank"</b>
      "Drag shelters and feeders. Fish eat at the nearest."
    </li>
    <li>
      <Icon name={icons.ear}/>
      <b>"Tend by ear"</b>
      "Press on open water, and move about to find a throb."
    </li>
  </ul>
}

view Silhouette(fish: Fish) {
  <div class="portrait">
    <h2>{fish.name()}</h2>
    <p>"Eats at the {feeder_names[game.layout.feeder_for(fish.home)]} feeder."</p>
    <p class="muted">
      "The water hides the rest. Listen close for throbs, or single it out to hear how high it hums."
    </p>
  </div>
}

view Portrait(fish: Fish) {
  live heard = signals_at(fish, game.tank.school, game.layout)

  <div class="portrait pitched" style.--hue={hue_of(fish.voice.pitch)}>
    <h2>
      {fish.name()} <span>"{in_hertz(fish.voice.pitch).to_fixed(1)} Hz"</span> <small>
        {describe.lineage(fish)}
      </small>
    </h2>
    <p class="muted">{describe.range_of(fish)}</p>
    <p class.jammed={fish.voice.jammer(@heard) is not none}>{describe.doing(fish, @heard)}</p>
    <p class="muted">{describe.hearing(@heard)}</p>
  </div>
}

view Homes(fish: Fish) {
  <div class="choices" role="group" aria-label="Shelter">
    <span>"Lives in"</span>
    for shelter in 0..game.layout.shelters.size {
      is_swap = shelter != fish.home and not game.tank.has_berth(shelter)
      <button
        class="small"
        aria-pressed={shelter == fish.home}
        aria-haspopup={if is_swap { "dialog" } else { none }}
        on.click={questions.rehome_or_ask(fish.id, shelter)}
      >
        {shelter_names[shelter]}
      </button>
    }
  </div>
}

view Mates(fish: Fish) {
  live mate = mate_of(fish.id, game.tank.pairs)
  live suitors = game.tank.residents(fish.home)
    .filter(other => other.id != fish.id and not other.is_fry and not fish.is_fry)

  <div class="choices" role="group" aria-label="Mate">
    <span>"Courts"</span>
    <button class="small" aria-pressed={@mate is none} on.click={game.part(fish.id)}>
      "Nobody"
    </button>
    for suitor in @suitors {
      <button
        class="small"
        aria-label="Court {suitor.name()}"
        aria-pressed={@mate == suitor.id}
        on.click={game.pair(fish.id, suitor.id)}
      >
        {suitor.name()} <small>{suitor.voice.range.label()}</small>
      </button>
    }
  </div>
}
