// What a finger or the mouse has hold of, between its press and its release.
import ./fish { Fish }
import ./layout { Layout, Piece }
import ./point { Point }

// A press this near to a fish's spine takes hold of it.
const fish_girth = 17.0

// How far a press can wander and still be a click.
const slack = 12.0

// A piece goes as far from its `origin` as the pointer has gone, so it doesn't jump to the pointer.
pub type Held = fish(id: Int) | piece(piece: Piece, origin: Point) | water

pub data Grip { pointer: Int, held: Held, start: Point, place: Point, is_dragging: Bool = false }

// `touched` is the fish that's drawn at that place, if any.
pub fn Grip.new(pointer: Int, place: Point, touched: Int?, school: [Fish], layout: Layout) -> Grip {
  Grip { pointer, held: held_at(place, touched, school, layout), start: place, place }
}

fn held_at(place: Point, touched: Int?, school: [Fish], layout: Layout) -> Held {
  if fish_at(place, touched, school) is some(id) { return :fish(id) }
  piece = layout.piece_at(place) else return :water
  :piece(piece, layout.place_of(piece))
}

// The nearest spine comes first, since pictures overlap, and a finger can just miss one. The
// picture counts only where no spine is near, as at the tip of a tail or a fin.
fn fish_at(place: Point, touched: Int?, school: [Fish]) -> Int? {
  nearest = school.min_by(fish => distance_to_spine(place, fish))
  if nearest is some(fish) and distance_to_spine(place, fish) <= fish_girth { return fish.id }
  touched
}

fn distance_to_spine(place: Point, fish: Fish) -> F64 {
  half = fish.body.gaze * 34.0
  place.distance_to_path(fish.body.place - half, fish.body.place + half)
}

// This alone decides when a press becomes a drag, which it then stays. At home, a piece follows the
// least move. On a call it gets the same slack as a fish, since a shaky click would cost a change.
pub fn Grip.move_to(edit self, place: Point, is_on_call: Bool) {
  @place = place
  has_slack = is_on_call or @held is not :piece(_, _)
  if not has_slack or @start.distance_to(place) > slack { @is_dragging = true }
}

// The piece that's being dragged, and the place that it's wanted at.
pub fn Grip.moving(self) -> (Piece, Point)? {
  :piece(piece, origin) = @held else return none
  if @is_dragging { (piece, origin + (@place - @start)) } else { none }
}

// The fish that's being dragged, and the shelter that it would go to if it were let go now.
pub fn Grip.rehoming(self, layout: Layout) -> (Int, Int)? {
  :fish(id) = @held else return none
  if @is_dragging and layout.piece_at(@place) is some(:shelter(shelter)) {
    (id, shelter)
  } else {
    none
  }
}
