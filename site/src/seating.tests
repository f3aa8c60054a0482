import ./range { Range }
import ./tank { Tank }

// Tries every way to give each range a note of its own.
fn can_seat(ranges: [Range], used: [Int]) -> Bool {
  range = ranges.first() else return true
  for note in range.lowest..=range.highest {
    if not used.has(note) and can_seat(ranges[1..], used + [note]) { return true }
  }

  false
}

test "there's a squeeze just when no seating works" (ranges: List<Range>) {
  diners = List.filled_by(ranges.size, id => Fish(id, ranges[id], 0, Point {}))
  expect (squeeze(diners) is none) == can_seat(ranges, [])
}

test "a squeeze names only the fish that are caught in it" {
  expect squeeze(Tank().school)?.describe()
    == "Ada, Bo and Cleo have only 2 notes among them (C–E)."
}

test "feeders overhear each other when they're close, and no shelter is between" {
  var layout = Layout()
  expect not overhears(0, 1, layout) and not overhears(0, 0, layout)
  layout.move(:feeder(1), Point { x: 500.0, y: 160.0 })
  expect overhears(0, 1, layout) and overhears(1, 0, layout)
  layout.move(:shelter(0), Point { x: 330.0, y: 160.0 })
  expect not overhears(0, 1, layout)
}
