import ./samples { full_tank }
import ./voice { ticks_a_second }

fn Tank.run(edit self, seconds: Int) {
  for _ in 0..seconds * ticks_a_second { @tick() }
}

fn Tank.dine(edit self) {
  @serve_dinner()
  while @calendar.is_night() { @tick() }
}

// Ada and Bo are courting in one shelter, and Cleo has joined Dov in the other.
fn courting_tank(seed: Int = 0) -> Tank {
  var tank = Tank(seed: seed)
  tank.rehome(2, 1)
  tank.pair(0, 1)
  tank
}

// Ada and Bo court in Moss, and so do Edie and Finn. Cleo and Dov court in Reed, beside Gus and
// Hana.
pub fn packed_tank(seed: Int = 0) -> Tank {
  var tank = courting_tank(seed: seed)
  for (home, lowest) in [(0, 0), (0, 4), (1, 0), (1, 5)] {
    range = Range { lowest, highest: lowest + 1 }
    tank.next_id += 1
    tank.school.push(Fish(tank.next_id - 1, range, home, tank.layout.shelters[home], tank.school))
  }

  tank.pair(2, 3)
  tank.pair(4, 5)
  tank
}

test "a full tank that the first release saved still loads" {
  tank = full_tank()
  expect (tank.school.size, tank.pairs.size, tank.layout.pieces().size) == (20, 6, 8)
}

type Few = Int where 0 <= it < 6

type Care =
  | wait(Few)
  | dine
  | rehome(Few, Few)
  | swap(Few, Few)
  | pair(Few, Few)
  | give_away(Few)
  | move(Few, u8, u8)
  | hang

fn Tank.receive(edit self, care: Care) {
  pieces = @layout.pieces()
  match care {
    :wait(seconds) => @run(seconds)
    :dine => @dine()
    :rehome(id, shelter) => @rehome(id, shelter)
    :swap(first, second) => @swap(first, second)
    :pair(first, second) => @pair(first, second)
    :give_away(id) => @give_away(id)
    :move(piece, x, y) => @move(pieces[piece % pieces.size], Point { x: F64(x), y: F64(y) } * 4.0)
    :hang => @hang_shelter()
  }
}

test "whatever the keeper does, fish stay in the water, and mates stay roommates" (
  cares: List<Care>,
) {
  set_time_limit(120s)
  var tank = courting_tank()
  tank.goal = :encore
  for care in cares {
    before = copy tank
    tank.receive(care) catch _ { expect tank == before }
    for fish in tank.school {
      expect 0.0 < fish.body.place.x < layout.width and 0.0 < fish.body.place.y < layout.height
      expect tank.pairs.count(pair => pair.has(fish.id)) <= 1
    }

    for pair in tank.pairs {
      expect tank.fish(pair.first)?.home is some(home) and tank.fish(pair.second)?.home == home
    }
  }

  expect json.try_decode<Tank>(json.encode(tank)) == tank
}
