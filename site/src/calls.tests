import ./calendar { day_ticks }
import ./layout { Piece }

pub type Change =
  | rehome(fish: Size, shelter: Int)
  | swap(fish: Size, other: Size)
  | move(Piece, Point)

// One way to make each call's par.
pub fn answer(call: Call) -> List<Change> {
  match call {
    :kitchen => [:rehome(4, 1)]
    :barber => [:move(:feeder(1), Point { x: 880.0, y: 420.0 })]
    :school => [:swap(14, 18), :swap(15, 21)]
    :ferry => [:move(:shelter(1), Point { x: 630.0, y: 380.0 }), :swap(26, 24)]
    :library => [:move(:feeder(2), Point { x: 510.0, y: 450.0 }), :swap(35, 31), :rehome(38, 1)]
    :bakery => [:swap(40, 44), :swap(43, 48), :swap(45, 49)]
    :hotel => [
      :move(:feeder(2), Point { x: 490.0, y: 450.0 }),
      :swap(7, 11),
      :swap(8, 17),
      :swap(9, 19),
    ]
    :opera => [:swap(21, 29), :swap(22, 33), :swap(24, 35), :swap(30, 34)]
  }
}

// The page offers a swap only with a fish whose shelter is full.
fn make(change: Change, edit tank: Tank) {
  match change {
    :rehome(fish, shelter) => tank.rehome(fish, shelter)
    :swap(fish, other) => {
      expect tank.fish(other) is some(resident) and not tank.has_berth(resident.home)
      tank.swap(fish, other)
    }
    :move(piece, place) => {
      tank.move(piece, place)
      expect tank.layout.place_of(piece) == place
    }
  }
}

fn has_fed_all(tank: Tank) -> Bool { tank.school.all(fish => fish.appetite == :fed) }

// Makes each change of the answer at its own tick of day 1, and gives the night when all first eat,
// or 4. A keeper who's in a hurry then serves each dinner at once.
fn night_solved(call: Call, ticks: [Int], is_hurried: Bool) -> Int {
  var tank = call.tank()
  for at, change in answer(call) {
    while tank.calendar.ticks < ticks[at] { tank.tick() }
    make(change, edit tank)
  }

  for night in 1..=3 {
    if is_hurried { tank.serve_dinner() }
    while tank.calendar.day() == night { tank.tick() }
    if has_fed_all(tank) { return night }
  }

  4
}

test "there are eight calls, which grow from four fish to sixteen, and from par 1 to par 4" {
  expect Call.all.map(call => call.tank().school.size) == [4, 6, 8, 9, 11, 12, 14, 16]
  expect Call.all.map(call => call.par) == [1, 1, 2, 2, 3, 3, 4, 4]
  expect Call.all.all(call => call.fish_count() == call.tank().school.size)
  expect Call.all.all(call => answer(call).size == call.par)
}

test "one call has every berth taken, and one's answer moves a feeder" {
  expect not Call.school.tank().has_berth(0) and not Call.school.tank().has_berth(1)
  expect answer(:barber)[0] is :move(:feeder(_), _)
}

test "a call starts on the morning of day 1, with its fish at home and no two in unison" {
  tank = each(Call.all).tank()
  expect tank.calendar.ticks == 0 and tank.last_night is none
  expect tank.school.all(fish => tank.layout.piece_at(fish.body.place) == :shelter(fish.home))
  expect Set.of(tank.school.map(fish => fish.voice.accent)).size == tank.school.size
}

// Each day's dinner is served after this many ticks.
fn stays_hungry(call: Call, dinner_times: [Int]) -> Bool {
  var tank = call.tank()
  for dinner_time in dinner_times {
    for _ in 0..dinner_time { tank.tick() }
    tank.serve_dinner()
    while tank.calendar.is_night() { tank.tick() }
    if has_fed_all(tank) { return false }
  }

  true
}

test "left alone, a call has a hungry fish on each of its first three nights" {
  set_time_limit(120s)
  expect stays_hungry(each(Call.all), [each(0, 60, 300, day_ticks); 3])
}

test "par changes at the start, the middle or the end of day 1 solve a call by the third dawn" {
  set_time_limit(120s)
  tick = each(0, day_ticks / 2, day_ticks - 1)
  expect night_solved(each(Call.all), [tick; 4], is_hurried: each(false, true)) <= 3
}

type Tick = Int where 0 <= it < day_ticks

test "so do par changes that are each made at any time of that day" (
  call: Call,
  ticks: [Tick; 4],
  is_hurried: Bool,
) {
  set_time_limit(120s)
  expect night_solved(call, ticks.map(tick => Int(tick)).sorted(), is_hurried) <= 3
}
