// The whole tank: what happens in it with each tick, and what its keeper can do.
import json { Json }
import random
import ./calendar { Calendar }
import ./courtship { Pair, serenaded_by }
import ./fish { Fish }
import ./goals { Goal, first_unmet }
import ./hearing { is_jammed, reaches, signals_at }
import ./layout { Layout, Piece }
import ./point { Point }
import ./range { Chance, Range, inherit }
import ./refusal { Refusal }
import ./routine

// How many fish can live in one shelter.
pub const berths = 4

// How a night went. The lists have the ids of fish.
pub data Night { number: Int, fed_count: Int, hungry: List<Size>, hatched: List<Size> }
pub Night is Json

pub type Tank {
  pub readonly school: List<Fish>,
  pub readonly layout: Layout,
  pub readonly calendar: Calendar = Calendar {},
  // The pair that has been courting longest comes first.
  pub readonly pairs: List<Pair> = [],
  pub readonly last_night: Night? = none,
  // This is none once every goal has been met.
  pub readonly goal: Goal? = :peace,
  next_id: Size,
  // This decides what each fry inherits. Each new tank draws its own.
  pub readonly seed: Int,
}
  claim @school.size >= 2
  claim every fish in @school { fish.id < @next_id }
  claim every fish in @school { fish.home < @layout.shelters.size }
  claim every fish in @school { 0 <= fish.clear_ticks <= @calendar.ticks }
  claim every fish in @school { fish.body.is_in_water() }
  // allow(slow-guard): A tank has berths for only twenty fish.
  claim every later in 0..@school.size {
    every earlier in 0..later { @school[earlier].id < @school[later].id }
  }
  // allow(slow-guard): It has at most five shelters.
  claim every shelter in 0..@layout.shelters.size {
    @school.count(fish => fish.home == shelter) <= berths
  }
  // Mates are two grown roommates, and no fish is in two pairs.
  // allow(slow-guard): Twenty fish make at most ten pairs.
  claim every pair in @pairs { are_grown_roommates(pair.first, pair.second, @school) }
  // allow(slow-guard): The same goes here.
  claim every i, pair in @pairs {
    every j, other in @pairs {
      i == j or not (other.has(pair.first) or other.has(pair.second))
    }
  }
  // Nothing that the keeper does can touch a voice. Only the passing of time can.
  claim every method except [tick] {
    every fish in @school {
      every was in old @school {
        if was.id == fish.id { identical(fish.voice, was.voice) }
      }
    }
  }
  // The keeper can't add a fish, or change anything about one but its home.
  claim every pub method except [tick] {
    every fish in @school {
      any was in old @school { identical(fish, Fish { ..was, home: fish.home }) }
    }
  }
  // Nor can the keeper lengthen a night, or cut it short.
  claim every pub method except [tick] {
    if (old @calendar).is_night() { @calendar == old @calendar }
  }
  // Fish come to share an accent only by way of an older save, which may have some that do.
  claim every method {
    if have_own_accents(old @school) { have_own_accents(@school) }
  }
  // Whatever the keeper does, no pair gets ahead of one that goes on courting.
  claim every pub method except [tick] { keeps_turns(old @pairs, @pairs) }
  // A tank keeps its seed, by which it's told from others, and loses a fish only as a gift.
  claim every method { @seed == old @seed }
  claim every pub method except [give_away] { @school.size >= old @school.size }
  // No id is used twice, so a fry can't be taken for a fish that has gone.
  claim every method {
    @next_id >= old @next_id and every fish in @school {
      fish.id >= old @next_id or any was in old @school { was.id == fish.id }
    }
  }

pub Tank is Json

spec fn are_grown_roommates(first: Int, second: Int, school: [Fish]) -> Bool {
  first != second and any one in school {
    one.id == first and not one.is_fry and any other in school {
      other.id == second and not other.is_fry and other.home == one.home
    }
  }
}

// Whether each couple that's in both lines has only pairs ahead of it that were ahead before.
spec fn keeps_turns(before: [Pair], after: [Pair]) -> Bool {
  every turn, pair in after {
    every old_turn, was in before {
      if was.has(pair.first) and was.has(pair.second) {
        every ahead in 0..turn {
          any at in 0..old_turn { before[at] == after[ahead] }
        }
      }
    }
  }
}

spec fn have_own_accents(school: [Fish]) -> Bool {
  every later in 0..school.size {
    every earlier in 0..later { school[earlier].voice.accent != school[later].voice.accent }
  }
}

// Whether this is the fry of a pair that have both eaten, with a range that it got from them.
spec fn is_hatched_by(fry: Fish, pairs: [Pair], school: [Fish]) -> Bool {
  fry.is_fry and fry.parents is some(pair) and pairs.has(pair) and any one in school {
    one.id == pair.first and one.appetite == :fed and any other in school {
      other.id == pair.second
        and other.appetite == :fed
        and (fry.voice.range.takes_after(one.voice.range, other.voice.range)
          or fry.voice.range.takes_after(other.voice.range, one.voice.range))
    }
  }
}

// The fish that have just hatched are those from `first_fry` on.
spec fn Tank.has_had_its_chance(self, pair: Pair, first_fry: Size) -> Bool {
  (any at in first_fry..@school.size { @school[at].parents == pair })
    or (any fish in @school { pair.has(fish.id) and fish.appetite != :fed })
    or @is_full()
}

spec fn Tank.is_full(self) -> Bool {
  every shelter in 0..@layout.shelters.size { @school.count(fish => fish.home == shelter) == 4 }
}

// Whether it's night, and this fish is at its own feeder, unjammed.
pub spec fn Tank.lets_feed(self, fish: Fish) -> Bool {
  require fish.home < @layout.shelters.size

  @calendar.is_night()
    and fish.body.place.distance_to(@layout.feeders[@layout.feeder_for(fish.home)]) <= 88.0
    and not is_jammed(fish, @school, @layout)
}

// A fish chirps only by day, and only to a mate whose signal reaches it.
spec fn Tank.lets_chirp(self, fish: Fish) -> Bool {
  not @calendar.is_night() and any mate in @school {
    reaches(mate, fish, @layout) and any pair in @pairs { pair.has(fish.id) and pair.has(mate.id) }
  }
}

pub proof fn holds_twenty(tank: Tank) {
  claim tank.school.size <= 20

  fill_berths(tank.school, tank.layout.shelters.size)
}

// No two fish that are in tune have just the same pitch, so they can't cancel each other for good.
pub proof fn has_no_unison(tank: Tank) {
  require have_own_accents(tank.school)

  claim every i, one in tank.school {
    every j, other in tank.school {
      if i != j and one.voice.is_in_tune() and other.voice.is_in_tune() {
        one.voice.pitch != other.voice.pitch
      }
    }
  }
}

proof fn fill_berths(school: [Fish], shelters: Size) {
  require every shelter in 0..shelters { school.count(fish => fish.home == shelter) <= berths }

  claim school.count(fish => fish.home < shelters) <= berths * shelters

  if shelters > 0 {
    fill_berths(school, shelters - 1)
    prove school.count(fish => fish.home < shelters)
      == school.count(fish => fish.home < shelters - 1)
        + school.count(fish => fish.home == shelters - 1)
  }
}

// The tank starts with a problem to hear: three fish share a shelter, and have two notes among
// them.
pub fn Tank.new(seed: Int = 0) -> Tank {
  claim have_own_accents(result.school)

  layout = Layout()
  (low, high) = (Range { lowest: 2, highest: 3 }, Range { lowest: 3, highest: 5 })
  (first, second) = (layout.shelters[0], layout.shelters[1])
  step = Point { y: 28.0 }
  school: List<Fish> = [
    Fish(0, low, 0, first - step),
    Fish(1, low, 0, first),
    Fish(2, low, 0, first + step),
    Fish(3, high, 1, second),
  ]
  Tank { school, layout, next_id: school.size, seed }
}

// A friend's tank, on the morning of its first day. It has no goals.
pub fn Tank.stocked(school: [Fish], layout: Layout) -> Tank {
  require school.size >= 2
  require every fish in school {
    fish.home < layout.shelters.size and fish.clear_ticks == 0 and fish.body.is_in_water()
  }

  require every later in 0..school.size {
    every earlier in 0..later { school[earlier].id < school[later].id }
  }

  require every shelter in 0..layout.shelters.size {
    school.count(fish => fish.home == shelter) <= berths
  }

  claim result.pairs.is_empty() and result.goal is none

  Tank { school, layout, goal: none, next_id: school[school.size - 1].id + 1, seed: 0 }
}

pub fn Tank.fish(self, id: Int) -> read Fish? { @school.first_where(fish => fish.id == id) }

pub fn Tank.residents(self, shelter: Int) -> List<Fish> {
  @school.filter(fish => fish.home == shelter)
}

pub fn Tank.has_berth(self, shelter: Int) -> Bool {
  0 <= shelter < @layout.shelters.size and @school.count(fish => fish.home == shelter) < berths
}

pub fn Tank.tick(edit self) {
  claim @school.size >= old @school.size
  claim @calendar.ticks == old @calendar.ticks + 1 and identical(@layout, old @layout)

  // Each voice answers the signals that reach its own position, and keeps its range.
  claim every at, fish in old @school {
    @school[at].id == fish.id
      and @school[at].voice.range == fish.voice.range
      and @school[at].voice == fish.voice.after(
        signals_at(fish, old @school, old @layout),
        (old @calendar).whim_for(fish.id),
        calls_to: serenaded_by(fish.id, old @pairs, old @calendar),
      )
  }

  // Each fish counts its clear ticks in a row. It eats at dawn just if they make three seconds.
  claim every at, fish in old @school {
    @school[at].clear_ticks == (if (old self).lets_feed(fish) { fish.clear_ticks + 1 } else { 0 })
  }

  claim every at, fish in old @school {
    @school[at].appetite
      == if not @calendar.is_dawn() {
        fish.appetite
      } else if @school[at].clear_ticks >= 3 * 60 {
        :fed
      } else {
        :hungry
      }
  }

  // A fry grows up just when it has had a dinner.
  claim every at, fish in old @school {
    @school[at].is_fry
      == (fish.is_fry and not (@calendar.is_dawn() and @school[at].appetite == :fed))
  }

  // A fish that's jammed as the night ends goes hungry.
  claim every at, fish in old @school {
    if @calendar.is_dawn()
        and fish.voice.jammer(signals_at(fish, old @school, old @layout)) is not none {
      @school[at].appetite == :hungry
    }
  }

  // A fish that no signal reaches keeps its pitch.
  claim every at, fish in old @school {
    if not (old @school).any(other => reaches(other, fish, old @layout)) {
      @school[at].voice.pitch == fish.voice.pitch
    }
  }

  claim every at, fish in old @school {
    if @school[at].voice.is_chirping { (old self).lets_chirp(fish) }
  }

  // A fish joins the tank only at dawn, and only as the fry of a pair that was courting.
  claim every at in (old @school).size..@school.size {
    @calendar.is_dawn() and is_hatched_by(@school[at], old @pairs, @school)
  }

  // A pair that have both eaten do have a fry, unless every berth is taken.
  claim every pair in old @pairs {
    if @calendar.is_dawn() { @has_had_its_chance(pair, (old @school).size) }
  }

  @school = @school.map(fish => @a_tick_later(fish))
  @calendar.ticks += 1
  if @calendar.is_dawn() { @end_night() }
}

// Every fish answers the tank as it was, so the order of the school doesn't matter.
fn Tank.a_tick_later(self, fish: Fish) -> Fish {
  proved require fish.home < @layout.shelters.size

  claim result.id == fish.id and result.home == fish.home
  claim if result.voice.is_chirping { @lets_chirp(fish) }
  claim if not @school.any(other => reaches(other, fish, @layout)) {
    result.voice.pitch == fish.voice.pitch
  }

  claim result.clear_ticks == (if @lets_feed(fish) { fish.clear_ticks + 1 } else { 0 })

  heard = signals_at(fish, @school, @layout)
  can_feed = @calendar.is_night()
    and routine.is_at_feeder(fish, @layout)
    and fish.voice.jammer(heard) is none
  calls_to = serenaded_by(fish.id, @pairs, @calendar)
  Fish {
    ..fish,
    voice: fish.voice.after(heard, @calendar.whim_for(fish.id), calls_to),
    body: fish.body.toward(routine.pose_for(fish, @school, @layout, @calendar)),
    clear_ticks: if can_feed { fish.clear_ticks + 1 } else { 0 },
  }
}

fn Tank.end_night(edit self) {
  claim @school.size >= old @school.size and @calendar == old @calendar
  claim every at, fish in old @school { identical(@school[at], fish.at_dawn()) }
  claim every at in (old @school).size..@school.size {
    is_hatched_by(@school[at], old @pairs, @school)
  }

  claim every pair in old @pairs { @has_had_its_chance(pair, (old @school).size) }

  @school = @school.map(fish => fish.at_dawn())
  @goal = first_unmet(@goal, @school)
  hungry = @school.filter(fish => fish.appetite == :hungry).map(fish => fish.id)
  var night = Night {
    number: @calendar.day() - 1,
    fed_count: @school.size - hungry.size,
    hungry,
    hatched: [],
  }

  for at, pair in copy @pairs {
    invariant every done in (old @pairs)[..at] { @has_had_its_chance(done, (old @school).size) }

    fry = @fry_of(pair) else continue
    night.hatched.push(fry.id)
    @next_id += 1
    @school.push(fry)
    @part(pair.first)
  }

  @last_night = night
}

// A pair has a fry if both have eaten, and there's a berth for it.
fn Tank.fry_of(self, pair: Pair) -> Fish? {
  claim if result is some(fry) { fry.id == @next_id and @has_berth(fry.home) }
  claim if result is some(fry) {
    every fish in @school { fish.voice.accent != fry.voice.accent }
  }

  claim if result is some(fry) { fry.parents == pair and is_hatched_by(fry, [pair], @school) }
  claim if result is some(fry)
      and @fish(pair.first) is some(one)
      and @fish(pair.second) is some(other) {
    any luck: Chance {
      fry.voice.range == inherit(one.voice.range, other.voice.range, luck)
    }
  }

  first = @fish(pair.first) else panic("mates are in the tank")
  second = @fish(pair.second) else panic("mates are in the tank")
  if first.appetite != :fed or second.appetite != :fed { return none }

  var rng = random.stream(@seed, @next_id)
  chance = Chance { takes_after_first: rng.chance(0.5), drift: rng.between(-1, 1) }
  range = inherit(first.voice.range, second.voice.range, chance)
  fry = Fish(@next_id, range, try @nursery_for(first), first.body.place, school: @school)
  Fish { ..fry, parents: pair, is_fry: true }
}

// A fry lives with its parents if it can, and otherwise in the first shelter that has room.
pub fn Tank.nursery_for(self, parent: Fish) -> Size? {
  claim if result is some(shelter) { @has_berth(shelter) }
  claim if result is none { @is_full() }

  if @has_berth(parent.home) { return parent.home }
  for shelter in 0..@layout.shelters.size {
    if @has_berth(shelter) { return shelter }
  }

  none
}

pub fn Tank.serve_dinner(edit self) { @calendar.skip_to_dusk() }
pub fn Tank.move(edit self, piece: Piece, place: Point) { @layout.move(piece, place) }

pub fn Tank.spare_shelters(self) -> Int { (@goal else :encore).shelters - @layout.shelters.size }
pub fn Tank.spare_feeders(self) -> Int { (@goal else :encore).feeders - @layout.feeders.size }

pub fn Tank.hang_shelter(edit self) {
  if @spare_shelters() <= 0 { fail Refusal.none_to_hang }
  if not @layout.add_shelter() { fail Refusal.no_water }
}

pub fn Tank.hang_feeder(edit self) {
  if @spare_feeders() <= 0 { fail Refusal.none_to_hang }
  if not @layout.add_feeder() { fail Refusal.no_water }
}

// Gives a fish another shelter, which it then swims to. That ends its courtship.
pub fn Tank.rehome(edit self, id: Int, shelter: Int) {
  claim succeeds == any fish in old @school {
    fish.id == id and (fish.home == shelter or (old self).has_berth(shelter))
  }

  claim if fails {
    identical(self, old self)
  } else {
    @school.size == old @school.size and every at, fish in old @school {
      @school[at].id == fish.id
        and @school[at].home == (if fish.id == id { shelter } else { fish.home })
    }
  }

  claim every pair in old @pairs { pair.has(id) or @pairs.has(pair) }
  claim if any fish in old @school { fish.id == id and fish.home == shelter } {
    identical(self, old self)
  }

  at = @school.find_where(fish => fish.id == id) else fail Refusal.no_such_fish
  if @school[at].home == shelter { return }
  if not @has_berth(shelter) { fail Refusal.shelter_is_full }
  @part(id)
  @school[at].home = shelter
}

// Two fish trade homes, and each swims to its new one. That ends their courtships.
pub fn Tank.swap(edit self, first_id: Int, second_id: Int) {
  claim succeeds == any one in old @school {
    one.id == first_id
      and any other in old @school { other.id == second_id and other.home != one.home }
  }

  claim if fails { identical(self, old self) }
  claim identical(self, Tank { ..old self, school: @school, pairs: @pairs })
  claim @school.size == old @school.size and every at, fish in old @school {
    identical(@school[at], Fish { ..fish, home: @school[at].home })
      and (fish.id == first_id or fish.id == second_id or @school[at].home == fish.home)
  }

  claim every i, one in old @school {
    every j, other in old @school {
      if one.id == first_id and other.id == second_id {
        @school[i].home == other.home and @school[j].home == one.home
      }
    }
  }

  claim if succeeds {
    every pair: Pair {
      @pairs.has(pair)
        == ((old @pairs).has(pair) and not pair.has(first_id) and not pair.has(second_id))
    }
  }

  first = @school.find_where(fish => fish.id == first_id) else fail Refusal.no_such_fish
  second = @school.find_where(fish => fish.id == second_id) else fail Refusal.no_such_fish
  (from, to) = (@school[first].home, @school[second].home)
  if from == to { fail Refusal.has_moved }
  @part(first_id)
  @part(second_id)
  @school[first].home = to
  @school[second].home = from
}

// Sets two roommates courting, in place of any mates that they had.
pub fn Tank.pair(edit self, first_id: Int, second_id: Int) {
  claim succeeds == are_grown_roommates(first_id, second_id, old @school)

  // Mates stay as they are, and a new pair goes last in the line for berths.
  claim if fails or any pair in old @pairs { pair.has(first_id) and pair.has(second_id) } {
    identical(self, old self)
  } else {
    @pairs.last() is some(pair) and pair.first == first_id and pair.second == second_id
  }

  claim every pair in old @pairs {
    pair.has(first_id) or pair.has(second_id) or @pairs.has(pair)
  }

  first = @fish(first_id) else fail Refusal.no_such_fish
  second = @fish(second_id) else fail Refusal.no_such_fish
  if first.id == second.id or first.home != second.home { fail Refusal.living_apart }
  if first.is_fry or second.is_fry { fail Refusal.too_young }
  if @pairs.any(pair => pair.has(first_id) and pair.has(second_id)) { return }

  pair = Pair { first: first.id, second: second.id }
  @part(first_id)
  @part(second_id)
  @pairs.push(pair)
}

pub fn Tank.part(edit self, id: Int) {
  claim identical(self, Tank { ..old self, pairs: @pairs })
  claim @pairs == (old @pairs).filter(pair => pair.first != id and pair.second != id)
  claim if not (old @pairs).any(pair => pair.has(id)) { identical(self, old self) }

  @pairs.retain(pair => not pair.has(id))
}

pub fn Tank.give_away(edit self, id: Int) {
  claim succeeds == (old @school.size > 2 and any fish in old @school { fish.id == id })
  claim if fails {
    identical(self, old self)
  } else {
    @school.size == old @school.size - 1 and every fish in @school { fish.id != id }
  }

  claim every pair in old @pairs { pair.has(id) or @pairs.has(pair) }

  at = @school.find_where(fish => fish.id == id) else fail Refusal.no_such_fish
  if @school.size == 2 { fail Refusal.last_two }
  @part(id)
  _ = @school.remove(at)
}
