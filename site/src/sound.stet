// Keeps the speaker playing the tank.
import icons { Icon }
import storage
import widgets/toasts
import ./ear
import ./game
import ./speaker { Speaker }

var speaker: Speaker? = none
var is_on = false
var volume = 70
var trip_heard = 0

// Tabs share one tank, so two that were on would play each fish twice. A tab that's turned on
// changes this number, which turns the others off.
live turn = storage.slot("sound", 0, shows_notice: false, on.outside_change: @is_on = false)

pub live has_been_on = @speaker is not none

pub fn toggle() {
  if @speaker is none { @speaker = Speaker.open() }
  if @speaker is none {
    return toasts.show("This browser can't make sound.", kind: :error)
  }

  @is_on = not @is_on
  if @is_on {
    // The step is random so that two tabs that are turned on at once save different numbers.
    @turn.set(@turn.value +% (1 + Random.below(1_000_000)))
    wake()
  }
}

// A phone may have suspended the sound, as for a call, and lets it go on only after a press.
action wake() {
  skip if running

  open = copy @speaker else return
  await open.resume() catch _ { @is_on = false }
}

task follow_tank {
  restart on ear.tones, game.trip, @has_been_on

  if edit @speaker is some(open) {
    // Two tanks can use one id, and a trip mustn't slide a tone from one's fish to the other's.
    // When a new tank replaces the keeper's own, such a tone does carry on.
    if @trip_heard != game.trip { open.play([]) }
    @trip_heard = game.trip
    open.play(ear.tones)
  }
}

// Turning the sound off only silences the tones. If it stopped them, a quick off and on would give
// a fish a new tone while its old one was still fading.
task follow_volume {
  restart on @volume, @is_on

  if @speaker is some(open) {
    open.set_volume(if @is_on { F64(@volume) / 100.0 } else { 0.0 })
  }
}

pub view SoundControls() {
  <button
    class="icon"
    aria-label="Sound"
    data-tip={if @is_on { "Turn the sound off" } else { "Turn the sound on" }}
    aria-pressed={@is_on}
    on.click={toggle()}
  >
    <Icon name={if @is_on { icons.volume_2 } else { icons.volume_x }}/>
  </button>
  <input type="range" aria-label="Volume" min="10" max="100" value={edit @volume}/>
}

// This lies over the tank until the sound has first been turned on.
pub view Invitation() {
  if not @has_been_on {
    <div class="invitation">
      <button class="primary" on.click={toggle()}>
        <Icon name={icons.headphones}/>"Listen to the tank"
      </button>
    </div>
  }
}
