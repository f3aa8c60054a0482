// The whole tank, and the rules that always hold in it. Its parts in tank/ are what change it.
import json { Json }
import random
import ./calendar { Calendar }
import ./courtship { Pair, keeps_turns, serenaded_by }
import ./fish { Fish }
import ./goals { Goal, first_unmet }
import ./hearing { is_jammed, reaches, signals_at }
import ./layout { Layout, Piece, berth_depth }
import ./point { Point }
import ./range { Chance, Range, inherit }
import ./refusal { Refusal }
import ./routine

part tank/ticking, tank/dawn, tank/tending, tank/lemmas

// How many fish can live in one shelter.
pub const berths = 4

// How a night went. The lists have the ids of fish.
pub data Night { number: Int, fed_count: Int, hungry: List<Size>, hatched: List<Size> }
pub Night is Json

// Tells one of the keeper's tanks from another, which uses the same ids again for other fish. It
// lasts through saves, so it's the same in every tab. All calls' tanks share one.
pub type Identity { seed: Int }

pub type Tank {
  pub readonly school: List<Fish>,
  pub readonly layout: Layout,
  pub readonly calendar: Calendar = Calendar {},
  // The pair that has been courting longest comes first.
  pub readonly pairs: List<Pair> = [],
  pub readonly last_night: Night? = none,
  // This is none once every goal has been met.
  pub readonly goal: Goal? = :peace,
  next_id: Size,
  // Each new tank draws its own. It decides what each fry inherits, and is the tank's identity too.
  seed: Int,
}
  // These are true of any tank, and a save that breaks one isn't loaded.
  //
  // It has at least two fish, in the order of their ids.
  claim @school.size >= 2
  claim every fish in @school { fish.id < @next_id }
  // allow(slow-guard): A tank has berths for only twenty fish.
  claim every later in 0..@school.size {
    every earlier in 0..later { @school[earlier].id < @school[later].id }
  }
  // Each fish is in the water, and has been clear for no longer than the tank has run.
  claim every fish in @school { fish.body.is_in_water() }
  claim every fish in @school { 0 <= fish.clear_ticks <= @calendar.ticks }
  // Each fish lives in a shelter, and none is overfull.
  claim every fish in @school { fish.home < @layout.shelters.size }
  // allow(slow-guard): There are at most five shelters.
  claim every shelter in 0..@layout.shelters.size {
    @school.count(fish => fish.home == shelter) <= berths
  }
  // Mates are two grown roommates, and no fish is in two pairs.
  // allow(slow-guard): Twenty fish make at most ten pairs.
  claim every pair in @pairs { are_grown_roommates(pair.first, pair.second, @school) }
  // allow(slow-guard): The same goes here.
  claim every i, pair in @pairs {
    every j, other in @pairs {
      i == j or not (other.has(pair.first) or other.has(pair.second))
    }
  }

  // These are true of any change, whether time or the keeper makes it.
  //
  // A tank keeps its identity, and loses a fish only as a gift.
  claim every method { @seed == old @seed }
  claim every pub method except [give_away] { @school.size >= old @school.size }
  // No id is used twice, so a fry can't be taken for a fish that has gone.
  claim every method {
    @next_id >= old @next_id and every fish in @school {
      fish.id >= old @next_id or any was in old @school { was.id == fish.id }
    }
  }
  // Fish come to share an accent only by way of an older save, which may have some that do.
  claim every method {
    if have_own_accents(old @school) { have_own_accents(@school) }
  }

  // These are true of whatever the keeper does. `Tank.tick` says what time does.
  //
  // The keeper can't add a fish, or change anything about one but its home, so can't touch a voice.
  claim every method except [tick, end_night] {
    every fish in @school {
      any was in old @school { identical(fish, Fish { ..was, home: fish.home }) }
    }
  }
  // Nor can the keeper lengthen a night, or cut it short.
  claim every pub method except [tick] {
    if (old @calendar).is_night() { @calendar == old @calendar }
  }
  // No pair gets ahead of one that goes on courting.
  claim every pub method except [tick] { keeps_turns(old @pairs, @pairs) }

pub Tank is Json

spec fn are_grown_roommates(first: Int, second: Int, school: [Fish]) -> Bool {
  first != second and any one in school {
    one.id == first and not one.is_fry and any other in school {
      other.id == second and not other.is_fry and other.home == one.home
    }
  }
}

spec fn have_own_accents(school: [Fish]) -> Bool {
  every later in 0..school.size {
    every earlier in 0..later { school[earlier].voice.accent != school[later].voice.accent }
  }
}

// The tank starts with a problem to hear: three fish share a shelter, and have two notes among
// them.
pub fn Tank.new(seed: Int = 0) -> Tank {
  claim have_own_accents(result.school)

  layout = Layout()
  (low, high) = (Range { lowest: 2, highest: 3 }, Range { lowest: 3, highest: 5 })
  (first, second) = (layout.shelters[0], layout.shelters[1])
  school: List<Fish> = [
    Fish(0, low, 0, first + Point { y: berth_depth(0, 3) }),
    Fish(1, low, 0, first + Point { y: berth_depth(1, 3) }),
    Fish(2, low, 0, first + Point { y: berth_depth(2, 3) }),
    Fish(3, high, 1, second),
  ]
  Tank { school, layout, next_id: school.size, seed }
}

// A friend's tank, on the morning of its first day. It has no goals.
pub fn Tank.stocked(school: [Fish], layout: Layout) -> Tank {
  require school.size >= 2
  require every fish in school {
    fish.home < layout.shelters.size and fish.clear_ticks == 0 and fish.body.is_in_water()
  }

  require every later in 0..school.size {
    every earlier in 0..later { school[earlier].id < school[later].id }
  }

  require every shelter in 0..layout.shelters.size {
    school.count(fish => fish.home == shelter) <= berths
  }

  claim result.pairs.is_empty() and result.goal is none

  Tank { school, layout, goal: none, next_id: school[school.size - 1].id + 1, seed: 0 }
}

pub fn Tank.identity(self) -> Identity {
  claim result.seed == @seed

  Identity { seed: @seed }
}

pub fn Tank.fish(self, id: Int) -> read Fish? { @school.first_where(fish => fish.id == id) }

pub fn Tank.residents(self, shelter: Int) -> List<Fish> {
  @school.filter(fish => fish.home == shelter)
}

pub fn Tank.is_courting(self, id: Int) -> Bool { @pairs.any(pair => pair.has(id)) }

pub fn Tank.has_berth(self, shelter: Int) -> Bool {
  0 <= shelter < @layout.shelters.size and @school.count(fish => fish.home == shelter) < berths
}
