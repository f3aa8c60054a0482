// The keeper's hand in the tank. It follows one pointer at a time, and ignores any others.
import ./game
import ./grip { Grip }
import ./layout { width }
import ./point { Point }
import ./questions

pub var grip: Grip? = none

// The event gives pixels on the screen, and the tank may be drawn at any size.
fn place_of(event: PointerEvent) -> Point {
  Point { x: event.x, y: event.y } * (width / event.width)
}

// Only the main button counts, and not while another pointer has hold of something.
pub fn heeds(event: PointerEvent) -> Bool {
  event.button == 0 and (@grip is none or @grip?.pointer == event.id)
}

// `touched` is the fish whose picture the press fell on, if any.
pub fn take_hold(event: PointerEvent, touched: Int?) {
  fresh = Grip(event.id, place_of(event), touched, game.tank.school, game.layout)
  match fresh.held {
    :fish(id) => game.choose(id)
    :water => game.choose(none)
    :piece(_, _) => {}
  }

  @grip = fresh
}

pub fn move(event: PointerEvent) {
  if edit @grip is some(held) and held.pointer == event.id {
    held.move_to(place_of(event), is_on_call: game.call is not none)
    if held.moving() is some((piece, place)) { game.move(piece, place) }
  }
}

pub fn release(event: PointerEvent) {
  held = @grip else return
  if held.pointer != event.id { return }

  if held.rehoming(game.layout) is some((id, shelter)) { questions.rehome_or_ask(id, shelter) }
  let_go()
}

pub fn cancel(event: PointerEvent) {
  if @grip?.pointer == event.id { let_go() }
}

// A fish that's let go of in this way stays in its shelter, and a piece stays where it has got to.
pub fn let_go() { @grip = none }

// A button that's released in another window is never reported.
task let_go_when_away {
  loop {
    await Window.wait_for(["blur"])
    let_go()
  }
}

// What was held before a trip mustn't be moved after it. Another tab's new tank doesn't end a drag.
task let_go_on_leaving {
  restart on game.trip

  let_go()
}
