fn at(x: F64, y: F64) -> Point { Point { x, y } }

// One shelter in the middle of the tank, with a feeder on each side.
const screened = Layout {
  shelters: [Point { x: 500.0, y: 300.0 }],
  feeders: [Point { x: 340.0, y: 300.0 }, Point { x: 660.0, y: 300.0 }],
}

test "in open water a signal is strong, then faint, and then lost" {
  reaches = [280.0, 281.0, 520.0, 521.0].map(x => screened.reach(at(0.0, 50.0), at(x, 50.0)))
  expect reaches == [:strong, :faint, :faint, :silent]
}

test "a shelter screens those on either side of it" {
  expect screened.reach(at(370.0, 300.0), at(640.0, 300.0)) == :faint
  expect screened.reach(at(330.0, 300.0), at(640.0, 300.0)) == :silent
  expect screened.reach(at(370.0, 221.0), at(640.0, 221.0)) == :strong
}

test "through a wall a signal is lost after 300, along a slant too" {
  expect screened.reach(at(410.0, 180.0), at(590.0, 420.0)) == :faint
  expect screened.reach(at(410.0, 180.0), at(590.0, 421.0)) == :silent
}

test "fish in one shelter hear each other strongly, and those outside faintly" {
  expect screened.reach(at(480.0, 260.0), at(520.0, 340.0)) == :strong
  expect screened.reach(at(560.0, 300.0), at(590.0, 300.0)) == :faint
  expect screened.reach(at(590.0, 300.0), at(560.0, 300.0)) == :faint
}

// Walks along a path, and sees whether some of it is in a shelter and some of it isn't.
fn walks_through_wall(layout: Layout, from: Point, to: Point) -> Bool {
  layout.shelters.any(center => {
    is_inside = List.filled_by(201, step => {
      offset = from + (to - from) * (F64(step) / 200.0) - center
      offset.x * offset.x + offset.y * offset.y < 78.0 * 78.0
    })

    is_inside.has(true) and is_inside.has(false)
  })
}

test "there's a wall between two points just when a walk between them meets one" {
  layout = Layout()
  places = List.filled_by(60, i => at(F64(205 + i % 12 * 55), F64(250 + i / 12 * 55)))
  for from in places {
    for to in places {
      expect layout.has_wall(from, to) == walks_through_wall(layout, from, to)
    }
  }
}

test "a shelter's fish eat at the nearest feeder" {
  var layout = Layout()
  expect (layout.feeder_for(0), layout.feeder_for(1)) == (0, 1)
  layout.move(:feeder(1), at(480.0, 400.0))
  expect (layout.feeder_for(0), layout.feeder_for(1)) == (1, 1)
}

test "a piece stops at the glass, and won't go on top of another" {
  var layout = Layout()
  layout.move(:shelter(0), at(-500.0, 9000.0))
  expect layout.shelters[0] == at(82.0, 458.0)
  layout.move(:shelter(0), at(600.0, 340.0))
  expect layout.shelters[0] == at(82.0, 458.0)
}

test "pieces may touch, and such a layout reads back" {
  var layout = Layout()
  layout.move(:shelter(0), at(535.0, 340.0))
  expect layout == Layout()
  layout.move(:shelter(0), at(534.0, 340.0))
  layout.move(:feeder(1), at(9000.0, -9000.0))
  expect (layout.shelters[0], layout.feeders[1]) == (at(534.0, 340.0), at(918.0, 112.0))
  expect json.try_decode<Layout>(json.encode(layout)) == layout
}

test "there's room for five shelters and three feeders, and no more" {
  var layout = Layout()
  expect List.filled_by(4, _ => layout.add_shelter()) == [true, true, true, false]
  expect List.filled_by(2, _ => layout.add_feeder()) == [true, false]
}

type Step = drag(piece: u8, x: u8, y: u8) | add_shelter | add_feeder

test "pieces never overlap" (steps: List<Step>) {
  var layout = Layout()
  for step in steps {
    pieces = layout.pieces()
    match step {
      :drag(piece, x, y) => layout.move(pieces[piece % pieces.size], at(F64(x), F64(y)) * 4.0)
      :add_shelter => _ = layout.add_shelter()
      :add_feeder => _ = layout.add_feeder()
    }
  }

  for piece in layout.pieces() {
    for other in layout.pieces().filter(other => other != piece) {
      distance = layout.place_of(piece).distance_to(layout.place_of(other))
      expect distance > 2.0 * radius - 0.001
    }
  }
}

test "moving a piece that has gone changes nothing" {
  var layout = Layout()
  layout.move(:shelter(4), at(500.0, 120.0))
  expect layout == Layout()
}

// A tank that's drawn with no width gives its pointer such a place.
test "moving a piece to a place that isn't a number changes nothing" {
  var layout = Layout()
  layout.move(:shelter(0), at(0.0, 0.0) * (width / 0.0))
  expect layout == Layout()
}
