import ./describe
import ./fish { Appetite }
import ./range { forecast }
import ./samples { full_tank }
import ./voice { ticks_a_second }

fn Tank.run(edit self, seconds: Int) {
  for _ in 0..seconds * ticks_a_second { @tick() }
}

fn Tank.dine(edit self) {
  @serve_dinner()
  while @calendar.is_night() { @tick() }
}

fn Tank.hungry_count(self) -> Int { @school.count(fish => fish.appetite == :hungry) }

test "three fish with two notes can never all eat together" {
  var tank = Tank()
  for _ in 0..12 {
    tank.dine()
    expect tank.hungry_count() >= 1 and tank.school[3].appetite == :fed
  }
}

test "the tank opens on C, E and G, and its two fish on C are soon throbbing" {
  var tank = Tank()
  tank.run(1)
  expect tank.school.map(fish => fish.voice.pitch) == [261_00, 329_99, 267_00, 395_96]
}

test "moving any one of them out brings peace, whenever it's done" {
  var tank = Tank()
  tank.run(each(0, 3, 7, 12, 20))
  tank.rehome(each(0, 1, 2), 1)
  tank.dine()
  expect tank.school.all(fish => fish.appetite == :fed)
  expect tank.school.all(fish => fish.voice.is_in_tune())
}

test "feeders that hang close together jam each other, unless a shelter screens them" {
  is_screened = each(false, true)
  low = Range { lowest: 2, highest: 3 }
  var tank = Tank()
  tank.school[3] = Fish(3, low, 1, tank.layout.shelters[1])
  tank.rehome(2, 1)
  tank.move(:shelter(1), Point { x: 900.0, y: 300.0 })
  tank.move(:feeder(1), Point { x: if is_screened { 480.0 } else { 320.0 }, y: 160.0 })
  if is_screened { tank.move(:shelter(0), Point { x: 319.0, y: 160.0 }) }
  tank.dine()
  expect (tank.hungry_count() == 0) == is_screened
}

test "a fish that's out of everyone's reach never shifts" {
  var tank = Tank()
  tank.run(20)
  expect tank.school[3].voice.pitch == Tank().school[3].voice.pitch
}

test "a fish that's left alone out of tune throbs though all eat, until it has company" {
  var tank = Tank()
  tank.run(11)
  tank.rehome(0, 1)
  tank.rehome(1, 1)
  tank.dine()
  tank.run(24)
  tank.dine()
  expect tank.hungry_count() == 0
  expect (tank.school[0].voice.pitch, tank.school[2].voice.pitch) == (329_94, 329_04)
  tank.rehome(3, 0)
  tank.run(10)
  expect tank.school.all(fish => fish.voice.is_in_tune())
}

test "fish go to their feeders at night, and home again by day" {
  var tank = Tank()
  tank.run(30)
  expect tank.school.all(fish => routine.is_at_feeder(fish, tank.layout))
  tank.run(20)
  expect tank.school.all(fish => tank.layout.piece_at(fish.body.place) == :shelter(fish.home))
}

test "a feeder that's snatched away for one tick costs a dinner only in the last three seconds" {
  (ticks_left, appetite) = each((181, Appetite.fed), (180, :hungry), (1, :hungry))
  var tank = Tank()
  tank.serve_dinner()
  while tank.calendar.ticks_left() > ticks_left { tank.tick() }
  tank.move(:feeder(1), Point { x: 600.0, y: 150.0 })
  tank.tick()
  tank.move(:feeder(1), Layout().feeders[1])
  while tank.calendar.is_night() { tank.tick() }
  expect tank.school[3].appetite == appetite
}

test "a shelter takes four fish, and a refused move changes nothing" {
  var tank = Tank()
  tank.next_id = 5
  tank.school.push(Fish(4, tank.school[0].voice.range, 1, Point {}))
  tank.rehome(3, 0)
  tank.rehome(3, 0)
  expect tank.rehome(4, 0) fails Refusal.shelter_is_full
  expect tank.rehome(4, 2) fails Refusal.shelter_is_full
  expect tank.rehome(9, 1) fails Refusal.no_such_fish
  expect tank.school.map(fish => fish.home) == [0, 0, 0, 0, 1]
}

// Ada and Bo are courting in one shelter, and Cleo has joined Dov in the other.
fn courting_tank(seed: Int = 0) -> Tank {
  var tank = Tank(seed: seed)
  tank.rehome(2, 1)
  tank.pair(0, 1)
  tank
}

test "a pair that both eat have one fry, in their own shelter" {
  var tank = courting_tank()
  tank.dine()
  expect tank.last_night == Night { number: 1, fed_count: 4, hungry: [], hatched: [4] }
  expect tank.school[4].home == 0 and tank.school[4].parents == Pair { first: 0, second: 1 }
  expect tank.pair(0, 4) fails Refusal.too_young
  tank.dine()
  expect tank.school.size == 5 and tank.pairs.is_empty()
}

test "different tanks hatch every range that was forecast, and no other" {
  var hatched = Set<Range>()
  for seed in 0..40 {
    var tank = courting_tank(seed: seed)
    tank.pair(2, 3)
    for edit fish in tank.school { fish.appetite = :fed }
    hatched.add(tank.fry_of(tank.pairs[1])?.voice.range else panic("no fry"))
  }

  expected = forecast(Tank().school[2].voice.range, Tank().school[3].voice.range)
  expect hatched.size == expected.size and expected.all(range => hatched.has(range))
}

test "a pair has no fry if either is hungry, and goes on courting" {
  var tank = courting_tank()
  tank.serve_dinner()
  for edit fish in tank.school { fish.clear_ticks = 180 }
  tank.school[each(0, 1)].clear_ticks = 179
  tank.end_night()
  expect tank.school.size == 4 and tank.pairs.size == 1
}

test "the last berth goes to one pair's fry, and the other pair waits" {
  var tank = courting_tank()
  tank.pair(2, 3)
  for home in [0, 0, 1] {
    tank.next_id += 1
    tank.school.push(Fish(tank.next_id - 1, tank.school[0].voice.range, home, Point {}))
  }

  tank.serve_dinner()
  for edit fish in tank.school { fish.clear_ticks = 180 }
  tank.end_night()
  expect (tank.residents(0).size, tank.residents(1).size) == (4, 4)
  expect tank.pairs == [Pair { first: 2, second: 3 }]
}

test "only the courting pair chirp" {
  var tank = courting_tank(), chirpers = Set<Int>()
  for _ in 0..8 * ticks_a_second {
    tank.tick()
    for fish in tank.school.filter(fish => fish.voice.is_chirping) { chirpers.add(fish.id) }
  }

  expect chirpers == Set.of([0, 1])
}

test "a courtship ends when either fish moves, leaves or takes another mate" {
  var tank = Tank()
  tank.pair(0, 1)
  tank.pair(2, 1)
  expect tank.pairs == [Pair { first: 2, second: 1 }]
  if each(true, false) { tank.rehome(1, 1) } else { tank.give_away(2) }
  expect tank.pairs.is_empty()
  expect tank.pair(0, 3) fails Refusal.living_apart
  expect tank.pair(0, 0) fails Refusal.living_apart
}

// Ada and Bo court in Moss, and so do Edie and Finn. Cleo and Dov court in Reed, beside Gus and
// Hana.
pub fn packed_tank(seed: Int = 0) -> Tank {
  var tank = courting_tank(seed: seed)
  for (home, lowest) in [(0, 0), (0, 4), (1, 0), (1, 5)] {
    range = Range { lowest, highest: lowest + 1 }
    tank.next_id += 1
    tank.school.push(Fish(tank.next_id - 1, range, home, tank.layout.shelters[home], tank.school))
  }

  tank.pair(2, 3)
  tank.pair(4, 5)
  tank
}

test "two fish swap homes and swim to them, which ends just their courtships" {
  var tank = packed_tank()
  tank.run(5)
  voices = tank.school.map(fish => fish.voice)
  tank.swap(0, 2)
  expect tank.school.map(fish => fish.home) == [1, 0, 0, 1, 0, 0, 1, 1]
  expect tank.pairs == [Pair { first: 4, second: 5 }]
  expect tank.school.map(fish => fish.voice) == voices
  tank.run(7)
  expect tank.school.all(fish => tank.layout.piece_at(fish.body.place) == :shelter(fish.home))
}

test "roommates can't swap, and nor can a fish that has gone" {
  var tank = packed_tank()
  expect tank.swap(0, each(0, 1)) fails Refusal.has_moved
  expect tank.swap(0, 8) fails Refusal.no_such_fish
  expect tank.swap(8, 0) fails Refusal.no_such_fish
  expect tank == packed_tank()
}

test "the last two fish can't be given away" {
  var tank = Tank()
  tank.give_away(0)
  expect tank.give_away(0) fails Refusal.no_such_fish
  tank.give_away(2)
  expect tank.give_away(1) fails Refusal.last_two
  expect tank.school.map(fish => fish.id) == [1, 3]
}

test "a shelter can be hung only once it has been earned, and only once" {
  var tank = Tank()
  expect tank.hang_shelter() fails Refusal.none_to_hang
  tank.goal = :choir
  tank.hang_shelter()
  expect tank.hang_shelter() fails Refusal.none_to_hang
  expect tank.hang_feeder() fails Refusal.none_to_hang
  expect tank.layout.shelters.size == 3
}

test "a full tank that the first release saved still loads" {
  tank = full_tank()
  expect (tank.school.size, tank.pairs.size, tank.layout.pieces().size) == (20, 6, 8)
}

test "an older save, whose fish share accents, gives a fry one of its own" {
  var tank = full_tank()
  tank.give_away(tank.school[19].id)
  for edit fish in tank.school { fish.appetite = :fed }
  tank.next_id += each(0..13)
  fry = tank.fry_of(tank.pairs[0]) else panic("no fry")
  expect tank.school.all(fish => fish.voice.accent != fry.voice.accent)
}

test "the twentieth fish finds an accent too, and all are well short of a throb apart" {
  var school = List<Fish>()
  for at in 0..20 {
    school.push(Fish(13 * at, Range { lowest: 2, highest: 3 }, 0, Point {}, school))
  }

  accents = school.map(fish => fish.voice.accent).sorted()
  expect Set.of(accents).size == 20 and accents[19] - accents[0] < 20
}

fn Tank.is_promised_a_fry(self, fish: Fish) -> Bool {
  describe.prospects(fish, self).starts_with("If both eat, a fry hatches")
}

test "six pairs aren't all promised the last berth" {
  var tank = full_tank()
  tank.give_away(tank.school[19].id)
  expect tank.pairs.size == 6 and tank.school.count(fish => tank.is_promised_a_fry(fish)) == 2
  last = tank.fish(tank.pairs[5].first) else panic("no such fish")
  expect describe.prospects(last, tank).starts_with("If both eat and other pairs leave a berth, a")
}

type Gifts = List<u8> where it.size <= 8

test "a card promises a fry just if one hatches when everyone eats" (gifts: Gifts) {
  var tank = full_tank()
  for gift in gifts { tank.give_away(tank.school[gift % tank.school.size].id) }
  evening = copy tank
  for edit fish in tank.school { fish.clear_ticks = 180 }
  tank.end_night()

  hatched = tank.school[evening.school.size..]
  for fish in evening.school {
    has_fry = hatched.any(fry => fry.parents is some(pair) and pair.has(fish.id))
    expect evening.is_promised_a_fry(fish) == has_fry
  }
}

type Few = Int where 0 <= it < 6

type Care =
  | wait(Few)
  | dine
  | rehome(Few, Few)
  | swap(Few, Few)
  | pair(Few, Few)
  | give_away(Few)
  | move(Few, u8, u8)
  | hang

fn Tank.receive(edit self, care: Care) {
  pieces = @layout.pieces()
  match care {
    :wait(seconds) => @run(seconds)
    :dine => @dine()
    :rehome(id, shelter) => @rehome(id, shelter)
    :swap(first, second) => @swap(first, second)
    :pair(first, second) => @pair(first, second)
    :give_away(id) => @give_away(id)
    :move(piece, x, y) => @move(pieces[piece % pieces.size], Point { x: F64(x), y: F64(y) } * 4.0)
    :hang => @hang_shelter()
  }
}

test "whatever the keeper does, fish stay in the water, and mates stay roommates" (
  cares: List<Care>,
) {
  set_time_limit(120s)
  var tank = courting_tank()
  tank.goal = :encore
  for care in cares {
    before = copy tank
    tank.receive(care) catch _ { expect tank == before }
    for fish in tank.school {
      expect 0.0 < fish.body.place.x < layout.width and 0.0 < fish.body.place.y < layout.height
      expect tank.pairs.count(pair => pair.has(fish.id)) <= 1
    }

    for pair in tank.pairs {
      expect tank.fish(pair.first)?.home is some(home) and tank.fish(pair.second)?.home == home
    }
  }

  expect json.try_decode<Tank>(json.encode(tank)) == tank
}
