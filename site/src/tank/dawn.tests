import ../describe
import ../range { forecast }
import ../samples { full_tank }

test "a pair that both eat have one fry, in their own shelter" {
  var tank = courting_tank()
  tank.dine()
  expect tank.last_night == Night { number: 1, fed_count: 4, hungry: [], hatched: [4] }
  expect tank.school[4].home == 0 and tank.school[4].parents == Pair { first: 0, second: 1 }
  expect tank.pair(0, 4) fails Refusal.too_young
  tank.dine()
  expect tank.school.size == 5 and tank.pairs.is_empty()
}

test "different tanks hatch every range that was forecast, and no other" {
  var hatched = Set<Range>()
  for seed in 0..40 {
    var tank = courting_tank(seed: seed)
    tank.pair(2, 3)
    for edit fish in tank.school { fish.appetite = :fed }
    hatched.add(tank.fry_of(tank.pairs[1])?.voice.range else panic("no fry"))
  }

  expected = forecast(Tank().school[2].voice.range, Tank().school[3].voice.range)
  expect hatched.size == expected.size and expected.all(range => hatched.has(range))
}

test "a pair has no fry if either is hungry, and goes on courting" {
  var tank = courting_tank()
  tank.serve_dinner()
  for edit fish in tank.school { fish.clear_ticks = 180 }
  tank.school[each(0, 1)].clear_ticks = 179
  tank.end_night()
  expect tank.school.size == 4 and tank.pairs.size == 1
}

test "the last berth goes to one pair's fry, and the other pair waits" {
  var tank = courting_tank()
  tank.pair(2, 3)
  for home in [0, 0, 1] {
    tank.next_id += 1
    tank.school.push(Fish(tank.next_id - 1, tank.school[0].voice.range, home, Point {}))
  }

  tank.serve_dinner()
  for edit fish in tank.school { fish.clear_ticks = 180 }
  tank.end_night()
  expect (tank.residents(0).size, tank.residents(1).size) == (4, 4)
  expect tank.pairs == [Pair { first: 2, second: 3 }]
}

test "an older save, whose fish share accents, gives a fry one of its own" {
  var tank = full_tank()
  tank.give_away(tank.school[19].id)
  for edit fish in tank.school { fish.appetite = :fed }
  tank.next_id += each(0..13)
  fry = tank.fry_of(tank.pairs[0]) else panic("no fry")
  expect tank.school.all(fish => fish.voice.accent != fry.voice.accent)
}

test "the twentieth fish finds an accent too, and all are well short of a throb apart" {
  var school = List<Fish>()
  for at in 0..20 {
    school.push(Fish(13 * at, Range { lowest: 2, highest: 3 }, 0, Point {}, school))
  }

  accents = school.map(fish => fish.voice.accent).sorted()
  expect Set.of(accents).size == 20 and accents[19] - accents[0] < 20
}

fn Tank.is_promised_a_fry(self, fish: Fish) -> Bool {
  describe.prospects(fish, self).starts_with("If both eat, a fry hatches")
}

test "six pairs aren't all promised the last berth" {
  var tank = full_tank()
  tank.give_away(tank.school[19].id)
  expect tank.pairs.size == 6 and tank.school.count(fish => tank.is_promised_a_fry(fish)) == 2
  last = tank.fish(tank.pairs[5].first) else panic("no such fish")
  expect describe.prospects(last, tank).starts_with("If both eat and other pairs leave a berth, a")
}

type Gifts = List<u8> where it.size <= 8

test "a card promises a fry just if one hatches when everyone eats" (gifts: Gifts) {
  var tank = full_tank()
  for gift in gifts { tank.give_away(tank.school[gift % tank.school.size].id) }
  evening = copy tank
  for edit fish in tank.school { fish.clear_ticks = 180 }
  tank.end_night()

  hatched = tank.school[evening.school.size..]
  for fish in evening.school {
    has_fry = hatched.any(fry => fry.parents is some(pair) and pair.has(fish.id))
    expect evening.is_promised_a_fry(fish) == has_fry
  }
}
