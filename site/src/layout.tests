fn at(x: F64, y: F64) -> Point { Point { x, y } }

// One shelter in the middle of the tank, with a feeder on each side.
const screened = Layout {
  shelters: [Point { x: 500.0, y: 300.0 }],
  feeders: [Point { x: 370.0, y: 300.0 }, Point { x: 640.0, y: 300.0 }],
}

test "in open water a signal is strong, then faint, and then lost" {
  reaches = [280.0, 281.0, 520.0, 521.0].map(x => screened.reach(at(0.0, 50.0), at(x, 50.0)))
  expect reaches == [:strong, :faint, :faint, :silent]
}

test "a shelter screens those on either side of it" {
  expect screened.reach(at(370.0, 300.0), at(640.0, 300.0)) == :faint
  expect screened.reach(at(330.0, 300.0), at(640.0, 300.0)) == :silent
  expect screened.reach(at(370.0, 221.0), at(640.0, 221.0)) == :strong
}

test "fish in one shelter hear each other strongly, and those outside faintly" {
  expect screened.reach(at(480.0, 260.0), at(520.0, 340.0)) == :strong
  expect screened.reach(at(560.0, 300.0), at(590.0, 300.0)) == :faint
  expect screened.reach(at(590.0, 300.0), at(560.0, 300.0)) == :faint
}

test "a shelter's fish eat at the nearest feeder" {
  var layout = Layout()
  expect (layout.feeder_for(0), layout.feeder_for(1)) == (0, 1)
  layout.move(:feeder(1), at(480.0, 400.0))
  expect (layout.feeder_for(0), layout.feeder_for(1)) == (1, 1)
}

test "a piece stops at the glass, and won't go on top of another" {
  var layout = Layout()
  layout.move(:shelter(0), at(-500.0, 9000.0))
  expect layout.shelters[0] == at(82.0, 458.0)
  layout.move(:shelter(0), at(600.0, 340.0))
  expect layout.shelters[0] == at(82.0, 458.0)
}

test "there's room for five shelters and three feeders, and no more" {
  var layout = Layout()
  expect List.filled_by(4, _ => layout.add_shelter()) == [true, true, true, false]
  expect List.filled_by(2, _ => layout.add_feeder()) == [true, false]
}

type Step = drag(piece: u8, x: u8, y: u8) | add_shelter | add_feeder

test "pieces never overlap" (steps: List<Step>) {
  var layout = Layout()
  for step in steps {
    pieces = layout.pieces()
    match step {
      :drag(piece, x, y) => layout.move(pieces[piece % pieces.size], at(F64(x), F64(y)) * 4.0)
      :add_shelter => _ = layout.add_shelter()
      :add_feeder => _ = layout.add_feeder()
    }
  }

  for piece in layout.pieces() {
    for other in layout.pieces().filter(other => other != piece) {
      distance = layout.place_of(piece).distance_to(layout.place_of(other))
      expect distance > 2.0 * radius - 0.001
    }
  }
}

test "moving a piece that has gone changes nothing" {
  var layout = Layout()
  layout.move(:shelter(4), at(500.0, 120.0))
  expect layout == Layout()
}
