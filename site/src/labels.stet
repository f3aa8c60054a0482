// Finds room in the tank for labels that would otherwise cover one another.
import ./layout { height, width }
import ./point { Point }

const right = width.to_int() else panic("it's a number")
const bottom = height.to_int() else panic("it's a number")

// The middle of a label's baseline, in whole units of the tank.
pub data Spot { x: Int, y: Int }

pub fn Spot.at(place: Point) -> Spot {
  Spot { x: place.x.to_int_clamped(0, right), y: place.y.to_int_clamped(0, bottom) }
}

// The room that each label needs.
pub data Room { width: Int, height: Int }

// The steps that a label may take from where it's wanted, in columns and rows, shortest first.
const steps: List<(Int, Int)> = List
  .filled_by(5 * 13, at => (at % 5 - 2, at / 5 - 6))
  .sorted_by(((column, row)) => 12 * column * column + row * row)

spec fn overlap(one: Spot, other: Spot, room: Room) -> Bool {
  one.x < other.x + room.width
    and other.x < one.x + room.width
    and one.y < other.y + room.height
    and other.y < one.y + room.height
}

spec fn are_clear(spots: [Spot?], fixed: [Spot], room: Room) -> Bool {
  every i, one in spots {
    if one is some(spot) {
      (every other in fixed { not overlap(spot, other, room) }) and every j in 0..i {
        if spots[j] is some(other) { not overlap(spot, other, room) }
      }
    }
  }
}

// Gives each label a spot that's clear of the others, and of those that are `fixed`. One that has
// no room anywhere near gets none, since it would only mislead from across the tank.
pub fn spread(wanted: [Spot], fixed: [Spot], room: Room) -> List<Spot?> {
  claim result.size == wanted.size
  claim are_clear(result, fixed, room)

  var taken: List<Spot> = fixed, spots = List<Spot?>()
  for spot in wanted {
    invariant every one in spots {
      if one is some(placed) { taken.has(placed) }
    }

    found = clear_spot_near(spot, taken, room)
    if found is some(clear) { taken.push(clear) }
    spots.push(found)
  }

  spots
}

fn clear_spot_near(wanted: Spot, taken: [Spot], room: Room) -> Spot? {
  claim if result is some(spot) {
    every other in taken { not overlap(spot, other, room) }
  }

  start = wanted.inside_glass(room)
  for (column, row) in steps {
    spot = Spot { x: start.x + column * room.width, y: start.y + row * room.height }
    is_clear = taken.all(other => {
      (spot.x - other.x).abs() >= room.width or (spot.y - other.y).abs() >= room.height
    })

    if is_clear and spot == spot.inside_glass(room) { return spot }
  }

  none
}

fn Spot.inside_glass(self, room: Room) -> Spot {
  Spot { x: @x.clamp(room.width / 2, right - room.width / 2), y: @y.clamp(room.height, bottom) }
}
