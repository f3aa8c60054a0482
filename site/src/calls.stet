// The house calls: friends' troubled tanks, each of which starts the same every time.
import json { Json }
import ./chord { Note }
import ./fish { Fish }
import ./layout { Layout, berth_depth }
import ./point { Point }
import ./range { Range }
import ./tank { Tank }

// `first_id` only gives each friend's fish their names. calls.tests has a way to make each par.
pub table Call | par: Int | first_id: Size | title: Str {
  kitchen      | 1        | 4              | "Marta's kitchen"
  barber       | 1        | 8              | "The barber's window"
  school       | 2        | 14             | "Class 4B"
  ferry        | 2        | 22             | "The ferry office"
  library      | 3        | 31             | "The reading room"
  bakery       | 3        | 40             | "The night bakery"
  hotel        | 4        | 7              | "The Hotel Orinoco"
  opera        | 4        | 21             | "The opera house"
}

pub Call is Json

pub table story(call: Call) -> Str {
  :kitchen => "Marta keeps finding last night's dinner on the gravel."
  :barber  => "Idris hung both feeders where his customers could watch."
  :school  => "The children chose who lives with whom, and left no berth spare."
  :ferry   => "After a rough crossing, everything was put back more or less where it was."
  :library => "Mr. Okafor bought a third feeder, and readers still complain of the noise."
  :bakery  => "Three full shelters, and a baker who can't sleep through the day."
  :hotel   => "A decorator has done the lobby tank, and the guests are checking out."
  :opera   => "It's opening night, and the conductor won't go on until the foyer is at peace."
}

pub fn Call.number(self) -> Int { Int(self) + 1 }
pub fn Call.next(self) -> Call? { Call.all.get(Int(self) + 1) }

// A shelter's place, and the lowest and highest note of each fish that lives in it.
data Household { x: F64, y: F64, ranges: List<(Note, Note)> }

fn household(x: F64, y: F64, ranges: [(Note, Note)]) -> Household { Household { x, y, ranges } }

fn households(call: Call) -> List<Household> {
  match call {
    :kitchen => [
      household(290.0, 380.0, [(3, 4), (3, 4), (3, 4)]),
      household(720.0, 360.0, [(1, 2)]),
    ]
    :barber => [
      household(230.0, 220.0, [(2, 3), (4, 5), (2, 3), (4, 6)]),
      household(770.0, 220.0, [(2, 3), (2, 3)]),
    ]
    :school => [
      household(330.0, 220.0, [(3, 4), (3, 4), (3, 4), (3, 4)]),
      household(670.0, 380.0, [(1, 2), (2, 3), (5, 6), (1, 2)]),
    ]
    :ferry => [
      household(150.0, 400.0, [(0, 1), (4, 5), (4, 6), (1, 2)]),
      household(390.0, 380.0, [(1, 2), (1, 2), (1, 2)]),
      household(850.0, 400.0, [(3, 4), (4, 5)]),
    ]
    :library => [
      household(130.0, 370.0, [(3, 4), (3, 5), (4, 5), (3, 4)]),
      household(450.0, 250.0, [(1, 2), (0, 2), (4, 6)]),
      household(860.0, 370.0, [(4, 5), (4, 5), (1, 3), (4, 5)]),
    ]
    :bakery => [
      household(130.0, 380.0, [(0, 1), (0, 2), (0, 1), (1, 2)]),
      household(500.0, 220.0, [(1, 2), (1, 2), (1, 2), (1, 2)]),
      household(870.0, 380.0, [(5, 6), (4, 6), (3, 4), (4, 5)]),
    ]
    :hotel => [
      household(890.0, 360.0, [(1, 2), (1, 2), (2, 3), (1, 3)]),
      household(530.0, 240.0, [(4, 5), (4, 5), (1, 2), (4, 5)]),
      household(310.0, 150.0, [(0, 2), (4, 5)]),
      household(110.0, 360.0, [(5, 6), (5, 6), (4, 6), (4, 6)]),
    ]
    :opera => [
      household(100.0, 340.0, [(2, 3), (2, 3), (2, 4), (2, 3)]),
      household(290.0, 150.0, [(2, 3), (3, 4)]),
      household(500.0, 260.0, [(2, 4), (4, 6), (0, 1), (0, 1)]),
      household(710.0, 150.0, [(5, 6), (4, 5)]),
      household(900.0, 340.0, [(5, 6), (4, 5), (5, 6), (4, 6)]),
    ]
  }
}

fn feeders(call: Call) -> List<(F64, F64)> {
  match call {
    :kitchen => [(150.0, 170.0), (860.0, 170.0)]
    :barber => [(420.0, 400.0), (580.0, 400.0)]
    :school => [(130.0, 400.0), (870.0, 190.0)]
    :ferry => [(230.0, 160.0), (800.0, 160.0)]
    :library => [(120.0, 130.0), (880.0, 130.0), (290.0, 130.0)]
    :bakery => [(110.0, 140.0), (500.0, 440.0), (890.0, 140.0)]
    :hotel => [(880.0, 130.0), (110.0, 130.0), (710.0, 130.0)]
    :opera => [(100.0, 120.0), (900.0, 120.0), (500.0, 450.0)]
  }
}

pub fn Call.fish_count(self) -> Int { households(self).sum(home => home.ranges.size) }

pub fn Call.tank(self) -> Tank {
  var school = List<Fish>(), shelters = List<Point>()
  for shelter, home in households(self) {
    shelters.push(Point { x: home.x, y: home.y })
    for berth, (lowest, highest) in home.ranges {
      place = Point { x: home.x, y: home.y + berth_depth(berth, home.ranges.size) }
      school.push(Fish(@first_id + school.size, Range { lowest, highest }, shelter, place, school))
    }
  }

  Tank.stocked(school, Layout.of(shelters, feeders(self).map(((x, y)) => Point { x, y })))
}
