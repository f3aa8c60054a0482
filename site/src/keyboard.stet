// The arrow keys, which move the piece that has the focus.
import browser
import ./game
import ./layout { Piece }
import ./point { Point }

const key_step = 20.0

pub fn nudge(piece: Piece, event: KeyEvent) {
  // With one of these held, a key belongs to the browser.
  claim if event.alt or event.ctrl or event.meta { game.move never called }

  if event.alt or event.ctrl or event.meta { return }
  step = match event.key {
    "ArrowLeft" => Point { x: -key_step }
    "ArrowRight" => Point { x: key_step }
    "ArrowUp" => Point { y: -key_step }
    "ArrowDown" => Point { y: key_step }
    else => return
  }

  event.prevent_default()
  game.move(piece, game.layout.place_of(piece) + step)
}

// Takes the keys from whatever has them, and gives them to nothing.
pub fn drop_focus() {
  if document.active_element is some(focused) { focused.blur() }
}
