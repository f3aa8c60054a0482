import test_tabs { css }
import ./helpers { open_tank }
import ./point { Point }
import ./tank { Tank }

with test_tabs

// Moss is at (310, 370), and Worms is at (160, 160).
test "a shelter that's equally far from two feeders eats at the first" {
  (x, sittings) = each(
    (460.0, "Worms feeder, Moss · 3 of 4, Shrimp feeder, Reed · 1 of 4"),
    (459.0, "Worms feeder, Shrimp feeder, Moss · 3 of 4, Reed · 1 of 4"),
  )
  var tank = Tank()
  tank.move(:feeder(1), Point { x, y: 160.0 })
  expect open_tank(tank).texts(css(".roster h2, .roster h3")).join(", ") == sittings
}
