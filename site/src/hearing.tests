import ./point { Point }
import ./range { Range }

fn fish_at(id: Size, lowest: Int, x: F64, y: F64) -> Fish {
  Fish(id, Range { lowest, highest: lowest + 1 }, 0, Point { x, y })
}

// Ada and Bo are in the first shelter. Cleo is just outside it, and Dov is across the tank.
fn school() -> List<Fish> {
  [
    fish_at(0, 2, 300.0, 360.0),
    fish_at(1, 1, 320.0, 390.0),
    fish_at(2, 2, 300.0, 200.0),
    fish_at(3, 4, 950.0, 100.0),
  ]
}

test "a fish hears its roommate strongly, a passer-by faintly, and neither itself nor a far fish" {
  expect signals_at(school()[0], school(), Layout()) == [
    Signal { sender: 1, pitch: 263_99, is_strong: true },
    Signal { sender: 2, pitch: 264_04, is_strong: false },
  ]
  expect signals_at(school()[3], school(), Layout()).is_empty()
}

test "only fish that are close in both place and pitch jam each other" {
  found = jams(school() + [fish_at(4, 3, 310.0, 340.0)], Layout())
  expect found.map(jam => (jam.first.id, jam.second.id, jam.beat())) == [(0, 1, 5)]
}
