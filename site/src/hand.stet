// The keeper's hand in the tank. It follows one pointer at a time, and ignores any others.
import browser
import ./footing
import ./game
import ./grip { Grip }
import ./layout { Piece, width }
import ./point { Point }
import ./questions

const key_step = 20.0

pub var grip: Grip? = none

// The fish whose picture a press fell on. It hears of that press just before the tank does.
var touched_id: Int? = none

pub fn touch(id: Int) { @touched_id = id }

// The event gives pixels on the screen, and the tank may be drawn at any size.
fn place_of(event: PointerEvent) -> Point {
  Point { x: event.x, y: event.y } * (width / event.width)
}

pub fn press(event: PointerEvent) {
  touched = @touched_id.take()
  if event.button != 0 or (@grip is some(held) and held.pointer != event.id) { return }

  // A press takes the keys from whatever had them, and gives them to nothing.
  if document.active_element is some(focused) { focused.blur() }

  footing.measure()
  fresh = Grip(event.id, place_of(event), touched, game.tank.school, game.furniture)
  match fresh.held {
    :fish(id) => game.choose(id)
    :water => game.choose(none)
    :piece(_, _) => {}
  }

  @grip = fresh
}

pub fn move(event: PointerEvent) {
  if edit @grip is some(held) and held.pointer == event.id {
    held.move_to(place_of(event))

    // On a call, a shaky click would cost a change.
    if game.call is not none and not held.is_dragging { return }
    if held.held is :piece(piece, origin) { game.move(piece, origin + (held.place - held.start)) }
  }
}

pub fn release(event: PointerEvent) {
  held = @grip else return
  if held.pointer != event.id { return }

  if held.rehoming(game.furniture) is some((id, shelter)) { questions.rehome_or_ask(id, shelter) }
  let_go()
}

pub fn cancel(event: PointerEvent) {
  if @grip?.pointer == event.id { let_go() }
}

// A fish that's let go of in this way stays in its shelter, and a piece stays where it has got to.
pub fn let_go() { @grip = none }

// A button that's released in another window is never reported.
task let_go_when_away {
  loop {
    await Window.wait_for(["blur"])
    let_go()
  }
}

// What was held before a trip mustn't be moved after it. Another tab's new tank doesn't end a drag.
task let_go_on_leaving {
  restart on game.trip

  let_go()
}

pub fn nudge(piece: Piece, event: KeyEvent) {
  // With one of these held, a key belongs to the browser.
  claim if event.alt or event.ctrl or event.meta { game.move never called }

  if event.alt or event.ctrl or event.meta { return }
  step = match event.key {
    "ArrowLeft" => Point { x: -key_step }
    "ArrowRight" => Point { x: key_step }
    "ArrowUp" => Point { y: -key_step }
    "ArrowDown" => Point { y: key_step }
    else => return
  }

  event.prevent_default()
  game.move(piece, game.furniture.place_of(piece) + step)
}
