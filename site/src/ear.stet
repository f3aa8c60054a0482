// Where the keeper is listening, and what that sounds like.
import ./game
import ./hand
import ./mix
import ./point { Point }

// The fish that the keeper is listening close to, for as long as it's the chosen one.
var followed_id: Int? = none

pub live is_following = game.chosen is some(fish) and @followed_id == fish.id

// Pressing on open water listens there.
pub live place: Point? = if hand.grip is some(grip) and grip.held == :water {
  grip.place
} else if @is_following {
  game.chosen?.body.place
} else {
  none
}

pub live tones = mix.tones(game.tank.school, ear: @place)

pub fn toggle_following() {
  @followed_id = if @is_following { none } else { game.chosen_id }
}

task stop_following {
  restart on game.chosen_id

  @followed_id = none
}
