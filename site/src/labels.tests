const room = Room { width: 70, height: 22 }

test "a label stays where it's wanted, and the next ones stack above and below it" {
  spot = Spot { x: 300, y: 300 }
  expect spread([spot, spot, spot], [], room)
    == [spot, Spot { x: 300, y: 278 }, Spot { x: 300, y: 322 }]
}

test "a label keeps off a fixed one, and inside the glass" {
  corner = Spot { x: 10, y: 4 }
  expect spread([corner], [], room) == [Spot { x: 35, y: 22 }]
  expect spread([corner], [Spot { x: 60, y: 30 }], room) == [Spot { x: 35, y: 66 }]
}

test "a label is left out only when there's no room near it" {
  spots = spread(List.filled(190, Spot { x: 500, y: 290 }), [], room)
  expect spots[..65].all(spot => spot is not none) and spots[65..].all(spot => spot is none)
}

test "a crowd of labels at the glass all find room" {
  wanted = List.filled_by(10, at => Spot { x: at % 2, y: 100 + at % 3 })
  expect spread(wanted, [], room).all(spot => spot is not none)
}

// A corner has 21 spots, and each label can block four.
type Crowd = List<(u8, u8)> where it.size <= 6

test "six labels all find room, wherever they're wanted" (crowd: Crowd) {
  wanted = crowd.map(((x, y)) => Spot { x: Int(x) * 4, y: Int(y) * 3 })
  expect spread(wanted, [], room).all(spot => spot is not none)
}
