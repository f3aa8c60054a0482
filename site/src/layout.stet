// The shelters and feeders that hang in the tank, and how far a signal carries among them.
import json { Json }
import ./point { Point }

pub const width = 1000.0
pub const height = 580.0

// Things hang between the surface and the gravel.
const ceiling = 30.0
const floor = 540.0

// A shelter is this large, and a feeder needs as much clear water round it for the fish that eat.
pub const radius = 78.0

// Roommates lie one above another, this far apart, so that four fit in a shelter.
const berth_spacing = 28.0

// No diner circles further than this from its feeder. That's inside the feeder's clear water, so no
// wall can come between two diners.
pub const dining_ring = radius - 6.0

// In open water, a signal is strong enough to jam this far, and can be sensed a good way further.
pub const strong_reach = 280.0
pub const faint_reach = 520.0

// Through a shelter's wall, a signal is never strong, and carries only this far.
pub const muffled_reach = 300.0

pub const shelter_names: List<Text> = ["Moss", "Reed", "Fern", "Root", "Clay"]
pub const feeder_names: List<Text> = ["Worms", "Shrimp", "Daphnia"]

pub type Reach = silent | faint | strong
pub type Piece = shelter(Int) | feeder(Int)

pub fn Piece.title(self) -> Text {
  match self {
    :shelter(index) => "{shelter_names[index]} shelter"
    :feeder(index) => "{feeder_names[index]} feeder"
  }
}

pub type Layout { pub readonly shelters: List<Point>, pub readonly feeders: List<Point> }
  claim 1 <= @shelters.size <= shelter_names.size
  claim 1 <= @feeders.size <= feeder_names.size
  // Every piece is wholly inside the glass, and none overlaps another.
  claim every place in @shelters { is_inside_glass(place) }
  claim every place in @feeders { is_inside_glass(place) }
  // allow(slow-guard): The first two claims allow only eight pieces.
  claim are_all_apart(@shelters) and are_all_apart(@feeders)
  // allow(slow-guard): The same goes here.
  claim every shelter in @shelters {
    every feeder in @feeders { are_apart(shelter, feeder) }
  }

pub Layout is Json

// How far below a shelter's middle a fish lies. The berths are counted from the top.
pub fn berth_depth(berth: Int, residents: Int) -> F64 {
  berth_spacing * (F64(berth) - F64(residents - 1) / 2.0)
}

fn is_inside_glass(place: Point) -> Bool {
  radius <= place.x <= width - radius and ceiling + radius <= place.y <= floor - radius
}

// The two distances are equal, but the prover can't tell that of floats.
fn are_apart(one: Point, other: Point) -> Bool {
  one.distance_to(other) >= 2.0 * radius or other.distance_to(one) >= 2.0 * radius
}

fn are_all_apart(places: [Point]) -> Bool {
  every i, one in places {
    every j, other in places { i == j or are_apart(one, other) }
  }
}

pub fn Layout.new() -> Layout {
  claim result.shelters.size == 2

  Layout {
    shelters: [Point { x: 310.0, y: 370.0 }, Point { x: 690.0, y: 340.0 }],
    feeders: [Point { x: 160.0, y: 160.0 }, Point { x: 850.0, y: 150.0 }],
  }
}

pub fn Layout.of(shelters: [Point], feeders: [Point]) -> Layout {
  require 1 <= shelters.size <= shelter_names.size and 1 <= feeders.size <= feeder_names.size
  require every place in shelters { is_inside_glass(place) }
  require every place in feeders { is_inside_glass(place) }
  require are_all_apart(shelters) and are_all_apart(feeders)
  require every shelter in shelters {
    every feeder in feeders { are_apart(shelter, feeder) }
  }

  Layout { shelters, feeders }
}

// The rules for how far a signal goes, which are kept apart from the code and its constants.
pub spec fn Layout.carries(self, from: Point, to: Point) -> Bool {
  from.distance_to(to) <= (if @has_wall(from, to) { 300.0 } else { 520.0 })
}

pub spec fn Layout.carries_strongly(self, from: Point, to: Point) -> Bool {
  from.distance_to(to) <= 280.0 and not @has_wall(from, to)
}

// How well a signal that starts at one point arrives at another.
pub fn Layout.reach(self, from: Point, to: Point) -> Reach {
  claim (result != :silent) == @carries(from, to)
  claim (result == :strong) == @carries_strongly(from, to)

  distance = from.distance_to(to)
  if @has_wall(from, to) {
    return if distance <= muffled_reach { :faint } else { :silent }
  }

  if distance <= strong_reach {
    :strong
  } else if distance <= faint_reach {
    :faint
  } else {
    :silent
  }
}

// Whether the straight path between two points goes into, out of or through a shelter.
pub fn Layout.has_wall(self, from: Point, to: Point) -> Bool {
  @shelters.any(center => {
    are_both_inside = max(center.distance_to(from), center.distance_to(to)) < radius
    not are_both_inside and center.distance_to_path(from, to) < radius
  })
}

// A shelter's fish eat at the feeder that's nearest to it.
pub fn Layout.feeder_for(self, shelter: Int) -> Int {
  require 0 <= shelter < @shelters.size

  claim 0 <= result < @feeders.size
  claim every feeder in @feeders {
    not (@shelters[shelter].distance_to(feeder) < @shelters[shelter].distance_to(@feeders[result]))
  }

  var nearest = 0
  for index, feeder in @feeders {
    home = @shelters[shelter]
    if home.distance_to(feeder) < home.distance_to(@feeders[nearest]) { nearest = index }
  }

  nearest
}

pub fn Layout.pieces(self) -> List<Piece> {
  List.filled_by(@shelters.size, index => Piece.shelter(index))
    + List.filled_by(@feeders.size, index => Piece.feeder(index))
}

pub fn Layout.place_of(self, piece: Piece) -> Point {
  match piece {
    :shelter(index) => @shelters[index]
    :feeder(index) => @feeders[index]
  }
}

pub fn Layout.piece_at(self, point: Point) -> Piece? {
  @pieces().first_where(piece => @place_of(piece).distance_to(point) <= radius)
}

// Moves a piece as near to `wanted` as the glass allows. It stays put if another is in the way.
pub fn Layout.move(edit self, piece: Piece, wanted: Point) {
  claim @shelters.size == old @shelters.size and @feeders.size == old @feeders.size
  claim if (old self).pieces().has(piece) and wanted == (old self).place_of(piece) {
    identical(self, old self)
  }

  // Another tab can start a new tank while a piece is being dragged in this one.
  if not @pieces().has(piece) { return }

  if wanted == @place_of(piece) { return }
  place = inside_glass(wanted)
  if not @has_room(piece, place) { return }
  match piece {
    :shelter(index) => @shelters[index] = place
    :feeder(index) => @feeders[index] = place
  }
}

// These two hang a new piece in the emptiest part of the tank, and return false if they can't.
pub fn Layout.add_shelter(edit self) -> Bool {
  claim @shelters.size >= old @shelters.size

  if @shelters.size == shelter_names.size { return false }
  @shelters.push(@emptiest_place(:shelter(@shelters.size)) else return false)
  true
}

pub fn Layout.add_feeder(edit self) -> Bool {
  claim @shelters.size == old @shelters.size

  if @feeders.size == feeder_names.size { return false }
  @feeders.push(@emptiest_place(:feeder(@feeders.size)) else return false)
  true
}

fn inside_glass(wanted: Point) -> Point {
  edge = radius + 4.0
  Point { x: wanted.x.clamp(edge, width - edge), y: wanted.y.clamp(ceiling + edge, floor - edge) }
}

// A place that isn't a number has no room, since it's no distance from anything.
fn Layout.has_room(self, piece: Piece, place: Point) -> Bool {
  claim if result {
    every i, other in @shelters { piece == :shelter(i) or are_apart(other, place) }
  }

  claim if result {
    every i, other in @feeders { piece == :feeder(i) or are_apart(other, place) }
  }

  @pieces().all(other => other == piece or @place_of(other).distance_to(place) >= 2.0 * radius)
}

// The gap that a piece would leave at this place to the nearest other. It's negative if they
// overlap.
fn Layout.room_for(self, piece: Piece, place: Point) -> F64 {
  others = @pieces().filter(other => other != piece)
  gaps = others.map(other => @place_of(other).distance_to(place) - 2.0 * radius)
  gaps.min() else width
}

fn Layout.emptiest_place(self, piece: Piece) -> Point? {
  claim if result is some(place) { is_inside_glass(place) and @has_room(piece, place) }

  var places = List<Point>()
  for x in 100..=900 by 20 {
    invariant every place in places { is_inside_glass(place) }

    for y in 120..=440 by 20 { places.push(Point { x: F64(x), y: F64(y) }) }
  }

  best = try places.max_by(place => @room_for(piece, place))
  if @has_room(piece, best) { best } else { none }
}
