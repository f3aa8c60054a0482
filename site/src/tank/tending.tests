test "a shelter takes four fish, and a refused move changes nothing" {
  var tank = Tank()
  tank.next_id = 5
  tank.school.push(Fish(4, tank.school[0].voice.range, 1, Point {}))
  tank.rehome(3, 0)
  tank.rehome(3, 0)
  expect tank.rehome(4, 0) fails Refusal.shelter_is_full
  expect tank.rehome(4, 2) fails Refusal.shelter_is_full
  expect tank.rehome(9, 1) fails Refusal.no_such_fish
  expect tank.school.map(fish => fish.home) == [0, 0, 0, 0, 1]
}

test "a courtship ends when either fish moves, leaves or takes another mate" {
  var tank = Tank()
  tank.pair(0, 1)
  tank.pair(2, 1)
  expect tank.pairs == [Pair { first: 2, second: 1 }]
  if each(true, false) { tank.rehome(1, 1) } else { tank.give_away(2) }
  expect tank.pairs.is_empty()
  expect tank.pair(0, 3) fails Refusal.living_apart
  expect tank.pair(0, 0) fails Refusal.living_apart
}

test "two fish swap homes and swim to them, which ends just their courtships" {
  var tank = packed_tank()
  tank.run(5)
  voices = tank.school.map(fish => fish.voice)
  tank.swap(0, 2)
  expect tank.school.map(fish => fish.home) == [1, 0, 0, 1, 0, 0, 1, 1]
  expect tank.pairs == [Pair { first: 4, second: 5 }]
  expect tank.school.map(fish => fish.voice) == voices
  tank.run(7)
  expect tank.school.all(fish => tank.layout.piece_at(fish.body.place) == :shelter(fish.home))
}

test "roommates can't swap, and nor can a fish that has gone" {
  var tank = packed_tank()
  expect tank.swap(0, each(0, 1)) fails Refusal.living_together
  expect tank.swap(0, 8) fails Refusal.no_such_fish
  expect tank.swap(8, 0) fails Refusal.no_such_fish
  expect tank == packed_tank()
}

test "the last two fish can't be given away" {
  var tank = Tank()
  tank.give_away(0)
  expect tank.give_away(0) fails Refusal.no_such_fish
  tank.give_away(2)
  expect tank.give_away(1) fails Refusal.last_two
  expect tank.school.map(fish => fish.id) == [1, 3]
}

test "a shelter can be hung only once it has been earned, and only once" {
  var tank = Tank()
  expect tank.hang_shelter() fails Refusal.none_to_hang
  tank.goal = :choir
  tank.hang_shelter()
  expect tank.hang_shelter() fails Refusal.none_to_hang
  expect tank.hang_feeder() fails Refusal.none_to_hang
  expect tank.layout.shelters.size == 3
}
