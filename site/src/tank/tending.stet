// What the keeper can do to a tank. The claims under `Tank` cover each of these too.
part of tank

pub fn Tank.serve_dinner(edit self) { @calendar.skip_to_dusk() }
pub fn Tank.move(edit self, piece: Piece, place: Point) { @layout.move(piece, place) }

pub fn Tank.spare_shelters(self) -> Int { (@goal else :encore).shelters - @layout.shelters.size }
pub fn Tank.spare_feeders(self) -> Int { (@goal else :encore).feeders - @layout.feeders.size }

pub fn Tank.hang_shelter(edit self) {
  if @spare_shelters() <= 0 { fail Refusal.none_to_hang }
  if not @layout.add_shelter() { fail Refusal.no_water }
}

pub fn Tank.hang_feeder(edit self) {
  if @spare_feeders() <= 0 { fail Refusal.none_to_hang }
  if not @layout.add_feeder() { fail Refusal.no_water }
}

// Gives a fish another shelter, which it then swims to. That ends its courtship.
pub fn Tank.rehome(edit self, id: Int, shelter: Int) {
  claim succeeds == any fish in old @school {
    fish.id == id and (fish.home == shelter or (old self).has_berth(shelter))
  }

  claim if fails {
    identical(self, old self)
  } else {
    @school.size == old @school.size and every at, fish in old @school {
      @school[at].id == fish.id
        and @school[at].home == (if fish.id == id { shelter } else { fish.home })
    }
  }

  claim every pair in old @pairs { pair.has(id) or @pairs.has(pair) }
  claim if any fish in old @school { fish.id == id and fish.home == shelter } {
    identical(self, old self)
  }

  at = @school.find_where(fish => fish.id == id) else fail Refusal.no_such_fish
  if @school[at].home == shelter { return }
  if not @has_berth(shelter) { fail Refusal.shelter_is_full }
  @part(id)
  @school[at].home = shelter
}

// Two fish trade homes, and each swims to its new one. That ends their courtships.
pub fn Tank.swap(edit self, first_id: Int, second_id: Int) {
  claim succeeds == any one in old @school {
    one.id == first_id
      and any other in old @school { other.id == second_id and other.home != one.home }
  }

  claim if fails { identical(self, old self) }
  claim identical(self, Tank { ..old self, school: @school, pairs: @pairs })
  claim @school.size == old @school.size and every at, fish in old @school {
    identical(@school[at], Fish { ..fish, home: @school[at].home })
      and (fish.id == first_id or fish.id == second_id or @school[at].home == fish.home)
  }

  claim every i, one in old @school {
    every j, other in old @school {
      if one.id == first_id and other.id == second_id {
        @school[i].home == other.home and @school[j].home == one.home
      }
    }
  }

  claim if succeeds {
    every pair: Pair {
      @pairs.has(pair)
        == ((old @pairs).has(pair) and not pair.has(first_id) and not pair.has(second_id))
    }
  }

  first = @school.find_where(fish => fish.id == first_id) else fail Refusal.no_such_fish
  second = @school.find_where(fish => fish.id == second_id) else fail Refusal.no_such_fish
  (from, to) = (@school[first].home, @school[second].home)
  if from == to { fail Refusal.living_together }
  @part(first_id)
  @part(second_id)
  @school[first].home = to
  @school[second].home = from
}

// Sets two roommates courting, in place of any mates that they had.
pub fn Tank.pair(edit self, first_id: Int, second_id: Int) {
  claim succeeds == are_grown_roommates(first_id, second_id, old @school)

  // Mates stay as they are, and a new pair goes last in the line for berths.
  claim if fails or any pair in old @pairs { pair.has(first_id) and pair.has(second_id) } {
    identical(self, old self)
  } else {
    @pairs.last() is some(pair) and pair.first == first_id and pair.second == second_id
  }

  claim every pair in old @pairs {
    pair.has(first_id) or pair.has(second_id) or @pairs.has(pair)
  }

  first = @fish(first_id) else fail Refusal.no_such_fish
  second = @fish(second_id) else fail Refusal.no_such_fish
  if first.id == second.id or first.home != second.home { fail Refusal.living_apart }
  if first.is_fry or second.is_fry { fail Refusal.too_young }
  if @pairs.any(pair => pair.has(first_id) and pair.has(second_id)) { return }

  pair = Pair { first: first.id, second: second.id }
  @part(first_id)
  @part(second_id)
  @pairs.push(pair)
}

pub fn Tank.part(edit self, id: Int) {
  claim identical(self, Tank { ..old self, pairs: @pairs })
  claim @pairs == (old @pairs).filter(pair => pair.first != id and pair.second != id)
  claim if not (old @pairs).any(pair => pair.has(id)) { identical(self, old self) }

  @pairs.retain(pair => not pair.has(id))
}

pub fn Tank.give_away(edit self, id: Int) {
  claim succeeds == (old @school.size > 2 and any fish in old @school { fish.id == id })
  claim if fails {
    identical(self, old self)
  } else {
    @school.size == old @school.size - 1 and every fish in @school { fish.id != id }
  }

  claim every pair in old @pairs { pair.has(id) or @pairs.has(pair) }

  at = @school.find_where(fish => fish.id == id) else fail Refusal.no_such_fish
  if @school.size == 2 { fail Refusal.last_two }
  @part(id)
  _ = @school.remove(at)
}
