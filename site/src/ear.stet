// What the keeper is listening to, and what that sounds like.
import ./game
import ./hand
import ./mix { Focus }

// Listening close is to one fish, for as long as it's the chosen one. Singling out passes from each
// chosen fish to the next.
type Mode = plain | listening_close(id: Int) | singling_out

var mode = Mode.plain

pub live is_listening_close = game.chosen is some(fish) and @mode == :listening_close(fish.id)
pub live is_singling_out = game.chosen is not none and @mode == :singling_out

// Pressing on open water listens there.
pub live focus: Focus = if @is_singling_out and game.chosen is some(fish) {
  :single(fish.id)
} else if hand.grip is some(grip) and grip.held == :water {
  :near(grip.place)
} else if @is_listening_close and game.chosen is some(fish) {
  :near(fish.body.place)
} else {
  :whole_tank
}

pub live tones = mix.tones(game.tank.school, focus: @focus)

pub fn toggle_listening_close() {
  id = game.chosen_id else return
  @mode = if @is_listening_close { :plain } else { :listening_close(id) }
}

pub fn toggle_singling_out() {
  @mode = if @is_singling_out { :plain } else { :singling_out }
}

task stop_listening_close {
  restart on game.chosen_id

  if @mode is :listening_close(_) { @mode = :plain }
}

// Another tab can give the chosen fish away, or start a new tank where another fish has its id. A
// trip ends it too, by leaving no fish chosen.
task stop_singling_out {
  restart on game.chosen is none, game.identity

  if @mode == :singling_out { @mode = :plain }
}
