// How a fish moves through the water.
import json { Json }
import ./layout { height, width }
import ./point { Point }
import ./voice { ticks_a_second }

const top_speed = 170.0

// `gaze` is the way that the fish points. It passes through zero as the fish turns round.
pub data Body { place: Point, velocity: Point = Point {}, gaze: Point = Point { x: 1.0 } }
pub Body is Json

// Where a fish wants to be, and which way it wants to point once it's there.
pub data Pose { place: Point, gaze: Point }

pub fn Body.is_in_water(self) -> Bool { 0.0 <= @place.x <= width and 0.0 <= @place.y <= height }

// The body one tick later. It slows as it arrives, and looks ahead for as long as it's hurrying.
pub fn Body.toward(self, pose: Pose) -> Body {
  claim if @is_in_water() { result.is_in_water() }

  wanted = ((pose.place - @place) * 2.0).limited_to(top_speed)
  velocity = @velocity + (wanted - @velocity) * 0.08
  look = if velocity.length() > 60.0 { velocity } else { pose.gaze }
  next = Body {
    place: @place + velocity / F64(ticks_a_second),
    velocity,
    gaze: @gaze + (look.limited_to(1.0) - @gaze) * 0.08,
  }

  // No pose is near enough to the glass for this, but a saved speed could be anything.
  if next.is_in_water() { next } else { Body { ..self, velocity: Point {} } }
}

test "a fish crosses the whole tank within seven seconds, and turns as it was asked" {
  pose = Pose { place: Point { x: 910.0, y: 120.0 }, gaze: Point { x: -1.0 } }
  var body = Body { place: Point { x: 80.0, y: 460.0 } }
  for _ in 0..7 * ticks_a_second { body = body.toward(pose) }
  expect body.place.distance_to(pose.place) < 10.0 and body.gaze.x < 0.0
}

test "a fish that's flung at the glass stops, and then swims on" {
  pose = Pose { place: Point { x: 500.0, y: 300.0 }, gaze: Point { x: 1.0 } }
  start = Point { x: 400.0, y: 300.0 }
  stopped = Body { place: start, velocity: Point { x: each(-1e300, 1e300) } }.toward(pose)
  expect stopped.place == start and stopped.toward(pose).place.x > start.x
}

test "a fish that hurries to the seat that's nearest the glass doesn't reach the glass" {
  pose = Pose { place: Point { x: 10.0, y: 300.0 }, gaze: Point { x: 1.0 } }
  var body = Body { place: Point { x: 900.0, y: 300.0 } }
  for _ in 0..10 * ticks_a_second {
    body = body.toward(pose)
    expect body.place.x > 5.0
  }
}
