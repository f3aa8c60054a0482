// A plain-minded keeper plays the whole game, using only what the page offers.
import json
import random
import ./goals { Goal }
import ./layout { Piece }
import ./point { Point }
import ./seating { diners_at, squeeze }
import ./tank { Tank }

fn spot_for(piece: Piece) -> Point {
  (x, y) = match piece {
    :shelter(index) => [(90, 290), (910, 290), (260, 120), (500, 290), (740, 120)][index]
    :feeder(index) => [(90, 120), (910, 120), (500, 455)][index]
  }

  Point { x: F64(x), y: F64(y) }
}

fn furnish(edit tank: Tank) {
  while tank.spare_shelters() > 0 { tank.hang_shelter() }
  while tank.spare_feeders() > 0 { tank.hang_feeder() }

  // A piece may be in another's way until it has moved itself.
  for _ in 0..3 {
    for piece in tank.layout.pieces() { tank.move(piece, spot_for(piece)) }
  }
}

fn is_squeezed(tank: Tank, shelter: Int) -> Bool {
  squeeze(diners_at(tank.layout.feeder_for(shelter), tank.school, tank.layout)) is not none
}

// Moves each squeezed fish to wherever it fits, youngest first, or else gives it away.
fn make_room(edit tank: Tank) {
  for fish in tank.school.reversed() {
    if not is_squeezed(tank, fish.home) { continue }
    for shelter in 0..tank.layout.shelters.size {
      if not tank.has_berth(shelter) { continue }
      tank.rehome(fish.id, shelter)
      if not is_squeezed(tank, shelter) { break }
    }

    if is_squeezed(tank, tank.fish(fish.id)?.home else 0) { tank.give_away(fish.id) }
  }
}

fn match_make(edit tank: Tank, edit rng: random.Rng) {
  for shelter in 0..tank.layout.shelters.size {
    grown = tank.residents(shelter).filter(fish => not fish.is_fry)
    if grown.size < 2 { continue }
    couple = rng.sample(grown, 2)
    tank.pair(couple[0].id, couple[1].id)
  }
}

// The tank on the morning when its goal becomes `until`. The keeper gives up after 60 nights.
pub fn played(seed: Int, until: Goal? = none) -> Tank {
  var tank = Tank(seed: seed), rng = random.new(seed)
  while tank.goal != until and tank.calendar.day() <= 60 {
    furnish(edit tank)
    make_room(edit tank)
    match_make(edit tank, edit rng)
    tank.serve_dinner()
    while tank.calendar.is_night() { tank.tick() }
  }

  tank
}

test "the whole chord can be reached, from different beginnings" {
  set_time_limit(120s)
  tank = played(each(1, 2, 5), until: :encore)
  expect tank.goal == :encore
}

test "the encore can be met too, and the finished tank reads back as it was saved" {
  set_time_limit(120s)
  tank = played(5, until: none)
  expect tank.goal is none
  expect json.try_decode<Tank>(json.encode(tank)) == tank
}

// Two tones at just one frequency never drift, so if they're out of step, they stay canceled.
test "no two fish of a grown family hold a note at just the same pitch" {
  set_time_limit(120s)
  pitches = played(each(1, 4), until: :encore).school
    .filter(fish => fish.voice.is_in_tune())
    .map(fish => fish.voice.pitch)
  expect pitches.size >= 16 and Set.of(pitches).size == pitches.size
}
