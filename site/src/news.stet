// The strip above the tank, which says how the last night went.
import ./describe
import ./game

pub view News() {
  live last_night = game.tank.last_night

  <p class="news" role="status">
    if @last_night is some(night) { {describe.night(night)} }
  </p>
}
