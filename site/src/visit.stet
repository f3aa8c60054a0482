// One try at a house call: the friend's tank, and what the keeper has done to it.
import ./calls { Call }
import ./layout { Piece }
import ./offer { Offer }
import ./point { Point }
import ./score { Score }
import ./tank { Tank }

pub type Visit {
  pub readonly call: Call,
  pub readonly tank: Tank,
  pub readonly changes: Size = 0,
  pub readonly is_cleared: Bool = false,
  // This is none until the call is solved.
  pub readonly score: Score? = none,
  // The piece that the latest change moved, which is free to move again.
  last_moved: Piece? = none,
}
  claim @tank.pairs.is_empty() and @tank.goal is none
  // No fish or piece comes or goes.
  claim every method {
    @call == old @call
      and @tank.school.size == old @tank.school.size
      and @tank.layout.shelters.size == old @tank.layout.shelters.size
      and @tank.layout.feeders.size == old @tank.layout.feeders.size
  }
  claim every method except [tick] { @score == old @score }
  claim every method except [clear_water] { @is_cleared == old @is_cleared }

pub fn Visit.new(call: Call) -> Visit {
  claim result.call == call and result.changes == 0
  claim not result.is_cleared and result.score is none

  Visit { call, tank: call.tank() }
}

spec fn have_all_eaten(tank: Tank) -> Bool {
  every fish in tank.school { fish.clear_ticks >= 3 * 60 }
}

pub fn Visit.tick(edit self) {
  claim @changes == old @changes and @last_moved == old @last_moved

  // A call is solved at the first dawn when all have eaten, and its score then stands.
  claim if old @score is none and @tank.calendar.is_dawn() and have_all_eaten(@tank) {
    @score == Score { is_by_ear: not @is_cleared, changes: @changes }
  } else {
    @score == old @score
  }

  @tank.tick()
  if @score is none
      and @tank.calendar.is_dawn()
      and @tank.school.all(fish => fish.appetite == :fed) {
    @score = Score { is_by_ear: not @is_cleared, changes: @changes }
  }
}

pub fn Visit.clear_water(edit self) {
  claim identical(self, Visit { ..old self, is_cleared: true })

  @is_cleared = true
}

pub fn Visit.serve_dinner(edit self) {
  claim @changes == old @changes and @last_moved == old @last_moved

  @tank.serve_dinner()
}

pub fn Visit.move(edit self, piece: Piece, place: Point) {
  claim if @tank.layout == old @tank.layout {
    @changes == old @changes and @last_moved == old @last_moved
  } else {
    @last_moved == piece
      and @changes == old @changes + (if old @last_moved == piece { 0 } else { 1 })
  }

  before = copy @tank.layout
  @tank.move(piece, place)
  if @tank.layout != before and @last_moved != piece { @count_change(piece) }
}

pub fn Visit.rehome(edit self, id: Int, shelter: Int) {
  claim if succeeds and any fish in old @tank.school { fish.id == id and fish.home != shelter } {
    @changes == old @changes + 1 and @last_moved is none
  } else {
    identical(self, old self)
  }

  if @tank.fish(id)?.home == shelter { return }
  @tank.rehome(id, shelter)
  @count_change(none)
}

pub fn Visit.swap(edit self, offer: Offer, partner: Int) {
  claim if fails {
    identical(self, old self)
  } else {
    @changes == old @changes + 1 and @last_moved is none
  }

  offer.accept(partner, edit @tank)
  @count_change(none)
}

fn Visit.count_change(edit self, piece: Piece?) {
  @changes += 1
  @last_moved = piece
}
