import ../fish { Appetite }
import ../voice { ticks_a_second }

fn Tank.hungry_count(self) -> Int { @school.count(fish => fish.appetite == :hungry) }

test "three fish with two notes can never all eat together" {
  var tank = Tank()
  for _ in 0..12 {
    tank.dine()
    expect tank.hungry_count() >= 1 and tank.school[3].appetite == :fed
  }
}

test "the tank opens on C, E and G, and its two fish on C are soon throbbing" {
  var tank = Tank()
  tank.run(1)
  expect tank.school.map(fish => fish.voice.pitch) == [261_00, 329_99, 267_00, 395_96]
}

test "moving any one of them out brings peace, whenever it's done" {
  var tank = Tank()
  tank.run(each(0, 3, 7, 12, 20))
  tank.rehome(each(0, 1, 2), 1)
  tank.dine()
  expect tank.school.all(fish => fish.appetite == :fed)
  expect tank.school.all(fish => fish.voice.is_in_tune())
}

test "feeders that hang close together jam each other, unless a shelter screens them" {
  is_screened = each(false, true)
  low = Range { lowest: 2, highest: 3 }
  var tank = Tank()
  tank.school[3] = Fish(3, low, 1, tank.layout.shelters[1])
  tank.rehome(2, 1)
  tank.move(:shelter(1), Point { x: 900.0, y: 300.0 })
  tank.move(:feeder(1), Point { x: if is_screened { 480.0 } else { 320.0 }, y: 160.0 })
  if is_screened { tank.move(:shelter(0), Point { x: 319.0, y: 160.0 }) }
  tank.dine()
  expect (tank.hungry_count() == 0) == is_screened
}

test "a fish that's out of everyone's reach never shifts" {
  var tank = Tank()
  tank.run(20)
  expect tank.school[3].voice.pitch == Tank().school[3].voice.pitch
}

test "a fish that's left alone out of tune throbs though all eat, until it has company" {
  var tank = Tank()
  tank.run(11)
  tank.rehome(0, 1)
  tank.rehome(1, 1)
  tank.dine()
  tank.run(24)
  tank.dine()
  expect tank.hungry_count() == 0
  expect (tank.school[0].voice.pitch, tank.school[2].voice.pitch) == (329_94, 329_04)
  tank.rehome(3, 0)
  tank.run(10)
  expect tank.school.all(fish => fish.voice.is_in_tune())
}

test "fish go to their feeders at night, and home again by day" {
  var tank = Tank()
  tank.run(30)
  expect tank.school.all(fish => routine.is_at_feeder(fish, tank.layout))
  tank.run(20)
  expect tank.school.all(fish => tank.layout.piece_at(fish.body.place) == :shelter(fish.home))
}

test "a feeder that's snatched away for one tick costs a dinner only in the last three seconds" {
  (ticks_left, appetite) = each((181, Appetite.fed), (180, :hungry), (1, :hungry))
  var tank = Tank()
  tank.serve_dinner()
  while tank.calendar.ticks_left() > ticks_left { tank.tick() }
  tank.move(:feeder(1), Point { x: 600.0, y: 150.0 })
  tank.tick()
  tank.move(:feeder(1), Layout().feeders[1])
  while tank.calendar.is_night() { tank.tick() }
  expect tank.school[3].appetite == appetite
}

test "only the courting pair chirp" {
  var tank = courting_tank(), chirpers = Set<Int>()
  for _ in 0..8 * ticks_a_second {
    tank.tick()
    for fish in tank.school.filter(fish => fish.voice.is_chirping) { chirpers.add(fish.id) }
  }

  expect chirpers == Set.of([0, 1])
}
