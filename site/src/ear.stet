// Where the keeper is listening, and what that sounds like.
import ./game
import ./hand
import ./mix { Focus }

// The fish that the keeper is listening close to, for as long as it's the chosen one.
var followed_id: Int? = none

pub live is_following = game.chosen is some(fish) and @followed_id == fish.id

// Pressing on open water listens there.
pub live focus: Focus = if hand.grip is some(grip) and grip.held == :water {
  :near(grip.place)
} else if @is_following and game.chosen is some(fish) {
  :near(fish.body.place)
} else {
  :whole_tank
}

pub live tones = mix.tones(game.tank.school, focus: @focus)

pub fn toggle_following() {
  @followed_id = if @is_following { none } else { game.chosen_id }
}

task stop_following {
  restart on game.chosen_id

  @followed_id = none
}
