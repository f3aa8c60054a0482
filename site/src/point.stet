import json { Json }

// A place in the tank, or a step across it, with y pointing down.
pub data Point { x: F64 = 0.0, y: F64 = 0.0 }
pub Point is Json
pub Point is vector

pub fn Point.length(self) -> F64 { (@x * @x + @y * @y).sqrt() }
pub fn Point.distance_to(self, other: Point) -> F64 { (other - self).length() }

pub fn Point.limited_to(self, length: F64) -> Point {
  if @length() <= length { self } else { self * (length / @length()) }
}

// How close the straight path between two points comes to this one.
pub fn Point.distance_to_path(self, from: Point, to: Point) -> F64 {
  (path, offset) = (to - from, self - from)
  squared = path.x * path.x + path.y * path.y
  if squared == 0.0 { return offset.length() }

  along = ((offset.x * path.x + offset.y * path.y) / squared).clamp(0.0, 1.0)
  @distance_to(from + path * along)
}

test "a path is measured to its nearest point, which may be an end" {
  (from, to) = (Point { x: 0.0 }, Point { x: 10.0 })
  expect Point { x: 5.0, y: 3.0 }.distance_to_path(from, to) == 3.0
  expect Point { x: 13.0, y: 4.0 }.distance_to_path(from, to) == 5.0
  expect Point { x: 3.0, y: 4.0 }.distance_to_path(from, from) == 5.0
}
