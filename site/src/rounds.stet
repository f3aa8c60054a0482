// The keeper's own tank, and the call that the keeper is out on, if any. Whatever the keeper does
// goes to the tank that's on show.
import ./calls { Call }
import ./layout { Piece }
import ./offer { Offer }
import ./point { Point }
import ./refusal { Refusal }
import ./tank { Tank }
import ./visit { Visit }

pub type Rounds { pub readonly home: Tank, pub readonly visit: Visit? = none }
  // On a call, only another tab's save can change the keeper's own tank.
  claim every method except [take_up] {
    if old @visit is not none { identical(@home, old @home) }
  }

pub fn Rounds.new(home: Tank) -> Rounds { Rounds { home } }

pub fn Rounds.on_show(self) -> read Tank {
  if @visit is some(visit) { visit.tank } else { @home }
}

pub fn Rounds.take_up(edit self, saved: Tank) {
  claim identical(@home, saved) and identical(@visit, old @visit)

  @home = saved
}

// This starts a call afresh, even if it's the one that the keeper is on. With none, it goes home.
pub fn Rounds.go_to(edit self, call: Call?) {
  claim identical(@home, old @home) and @visit?.call == call
  claim if @visit is some(fresh) {
    fresh.changes == 0 and not fresh.is_cleared and fresh.score is none
  }

  @visit = call.map(wanted => Visit(wanted))
}

pub fn Rounds.tick(edit self) {
  if edit @visit is some(visit) { visit.tick() } else { @home.tick() }
}

pub fn Rounds.serve_dinner(edit self) {
  if edit @visit is some(visit) { visit.serve_dinner() } else { @home.serve_dinner() }
}

pub fn Rounds.move(edit self, piece: Piece, place: Point) {
  if edit @visit is some(visit) { visit.move(piece, place) } else { @home.move(piece, place) }
}

pub fn Rounds.rehome(edit self, id: Int, shelter: Int) {
  if edit @visit is some(visit) { visit.rehome(id, shelter) } else { @home.rehome(id, shelter) }
}

pub fn Rounds.swap(edit self, offer: Offer, partner: Int) {
  if edit @visit is some(visit) {
    visit.swap(offer, partner)
  } else {
    offer.accept(partner, edit @home)
  }
}

pub fn Rounds.clear_water(edit self) {
  claim identical(@on_show(), (old self).on_show())

  if edit @visit is some(visit) { visit.clear_water() }
}

// Makes a change that's allowed only in the keeper's own tank.
pub fn Rounds.at_home(edit self, change: fn(edit Tank) fails Refusal) {
  if @visit is not none { fail Refusal.not_at_home }
  change(edit @home)
}

test "on a call, the keeper can't pair or give away a fish of either tank" {
  var rounds = Rounds(Tank())
  rounds.go_to(:kitchen)
  before = copy rounds
  expect rounds.at_home(it => it.pair(0, 1)) fails Refusal.not_at_home
  expect rounds.at_home(it => it.give_away(4)) fails Refusal.not_at_home
  expect rounds == before and rounds.on_show() == Call.kitchen.tank()
}
