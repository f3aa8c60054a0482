import ./refusal { Refusal }

fn Visit.dine(edit self) {
  @serve_dinner()
  while @tank.calendar.is_night() { @tick() }
}

fn Visit.nudge(edit self, piece: Piece, x: F64) {
  @move(piece, @tank.layout.place_of(piece) + Point { x })
}

// At the barber's, Moss is full, with the fish 8 to 11, and Reed has 12 and 13.
test "moves of one piece count as one, until another change comes between" {
  var visit = Visit(:barber)
  for _ in 0..3 { visit.nudge(:feeder(1), 20.0) }
  visit.dine()
  visit.nudge(:feeder(1), -60.0)
  expect visit.changes == 1
  visit.nudge(:shelter(1), 20.0)
  visit.nudge(:feeder(1), 20.0)
  expect visit.changes == 3
  visit.swap(Offer.of(visit.tank, 12, 0) else panic("Moss is full"), 9)
  visit.nudge(:feeder(1), 20.0)
  expect visit.changes == 5
  visit.rehome(8, 1)
  visit.nudge(:feeder(1), 20.0)
  expect visit.changes == 7
}

test "what's refused or alters nothing is free, and doesn't part two moves of one piece" {
  var visit = Visit(:barber)
  visit.nudge(:feeder(0), 20.0)
  expect visit.changes == 0
  visit.nudge(:shelter(0), -900.0)
  visit.nudge(:feeder(1), 20.0)

  visit.nudge(:shelter(0), -20.0)
  visit.rehome(8, 0)
  expect visit.rehome(12, 0) fails Refusal.shelter_is_full
  expect visit.rehome(0, 1) fails Refusal.no_such_fish
  offer = Offer.of(visit.tank, 12, 0) else panic("Moss is full")
  expect visit.swap(offer, 13) fails Refusal.has_moved
  visit.nudge(:feeder(1), 20.0)
  expect visit.changes == 2
}

test "a call is solved at the first dawn when all eat, and nothing later alters its score" {
  is_cleared = each(false, true)
  var visit = Visit(:kitchen)
  visit.dine()
  visit.rehome(4, 1)
  if is_cleared { visit.clear_water() }
  expect visit.score is none
  visit.dine()
  expect visit.score == Score { is_by_ear: not is_cleared, changes: 1 }

  visit.clear_water()
  visit.nudge(:feeder(0), 20.0)
  visit.dine()
  expect visit.score == Score { is_by_ear: not is_cleared, changes: 1 }
}
