// Pairs of fish, and the duet that they chirp while they court.
import json { Json }
import ./calendar { Calendar }
import ./voice { ticks_a_second }

const duet_ticks = 4 * ticks_a_second
const chirp_ticks = 5

pub data Pair { first: Size, second: Size }
pub Pair is Json

pub fn Pair.has(self, id: Int) -> Bool { @first == id or @second == id }

pub fn mate_of(id: Int, pairs: [Pair]) -> Size? {
  pair = try pairs.first_where(pair => pair.has(id))
  if pair.first == id { pair.second } else { pair.first }
}

// Whether each couple that's in both lines has only pairs ahead of it that were ahead before.
pub spec fn keeps_turns(before: [Pair], after: [Pair]) -> Bool {
  every turn, pair in after {
    every old_turn, was in before {
      if was.has(pair.first) and was.has(pair.second) {
        every ahead in 0..turn {
          any at in 0..old_turn { before[at] == after[ahead] }
        }
      }
    }
  }
}

// The mate that a fish would chirp to at this moment. One calls three times, and the other answers
// twice. Pairs court only by day, and each keeps its own time.
pub fn serenaded_by(id: Int, pairs: [Pair], calendar: Calendar) -> Int? {
  claim if result is some(mate) {
    not calendar.is_night() and any pair in pairs {
      (pair.first == id and pair.second == mate) or (pair.second == id and pair.first == mate)
    }
  }

  pair = try pairs.first_where(pair => pair.has(id))
  if calendar.is_night() { return none }

  beat = (calendar.ticks + 85 * (pair.first % 16)) % duet_ticks / chirp_ticks
  if pair.first == id and beat is 0 | 2 | 4 { return pair.second }
  if pair.second == id and beat is 10 | 12 { return pair.first }
  none
}

test "a pair take turns, and nobody else joins in" {
  pairs = [Pair { first: 0, second: 2 }]
  score = List.filled_by(14, beat => {
    calendar = Calendar { ticks: beat * chirp_ticks }
    [0, 1, 2]
      .filter_map(id => serenaded_by(id, pairs, calendar).map(mate => "{id}>{mate}"))
      .join("")
  })

  expect score.join(",") == "0>2,,0>2,,0>2,,,,,,2>0,,2>0,"
}

test "nobody chirps over dinner" {
  calendar = Calendar { ticks: 24 * ticks_a_second + each(0..duet_ticks) }
  expect serenaded_by(each(0, 2), [Pair { first: 0, second: 2 }], calendar) is none
}
