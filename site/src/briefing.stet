// What takes the place of goals on a call: its story, its par and how it's going.
import icons { Icon }
import ./calls { Call }
import ./describe
import ./game

pub view Briefing(call: Call, ...section) {
  live last_night = game.tank.last_night

  <section class="briefing" aria-label="House call" ...>
    <div class="story">
      <p>
        <b>"Call {call.number()} · {call.title}"</b>
        if game.changes is some(changes) {
          <span class="tally">"{changes.with_noun("change", "changes")} · Par {call.par}"</span>
        }
      </p>
      <p class="muted">{calls.story(call)}</p>
    </div>
    <div class="leaving">
      <div class="row">
        <button class="ghost small" on.click={game.go_to(call)}>
          <Icon name={icons.rotate_ccw}/>"Start again"
        </button>
        <button class="ghost small" on.click={game.go_to(none)}>
          <Icon name={icons.house}/>"Go home"
        </button>
      </div>
      <p class="news muted" role="status">
        if @last_night is some(night) {
          {if game.is_murky { describe.murky_night(night) } else { describe.night(night) }}
        }
      </p>
    </div>
  </section>
}

// This takes the place of the waveform until the water is cleared.
pub view Murk() {
  <section class="murk" aria-label="Murky water">
    <h2><Icon name={icons.ear}/>"Murky water"</h2>
    <p>
      "Your ears will have to do. To find a throb, press on open water, or choose a fish and listen "
      "close. To hear who is high or low, single out a fish and go down the names. "
      "Clearing the water shows everything, but then this try isn't by ear."
    </p>
    <button class="small" on.click={game.clear_water()}>
      <Icon name={icons.sparkles}/>"Clear the water"
    </button>
  </section>
}

// This lies at the bottom of the tank once the call is solved.
pub view Thanks(call: Call) {
  <div class="thanks" role="status">
    if game.score is some(score) {
      <div>
        <p class="solution">{describe.solution(score, call.par)}</p>
        if call.next() is some(next) {
          <button class="primary small" on.click={game.go_to(next)}>"Next call"</button>
        }
      </div>
    }
  </div>
}
