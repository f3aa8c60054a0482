// The end of a night: who has eaten, which goals are met, and which fry hatch.
part of tank

// Whether this is the fry of a pair that have both eaten, with a range that it got from them.
spec fn is_hatched_by(fry: Fish, pairs: [Pair], school: [Fish]) -> Bool {
  fry.is_fry and fry.parents is some(pair) and pairs.has(pair) and any one in school {
    one.id == pair.first and one.appetite == :fed and any other in school {
      other.id == pair.second
        and other.appetite == :fed
        and (fry.voice.range.takes_after(one.voice.range, other.voice.range)
          or fry.voice.range.takes_after(other.voice.range, one.voice.range))
    }
  }
}

// The fish that have just hatched are those from `first_fry` on.
spec fn Tank.has_had_its_chance(self, pair: Pair, first_fry: Size) -> Bool {
  (any at in first_fry..@school.size { @school[at].parents == pair })
    or (any fish in @school { pair.has(fish.id) and fish.appetite != :fed })
    or @is_full()
}

spec fn Tank.is_full(self) -> Bool {
  every shelter in 0..@layout.shelters.size { @school.count(fish => fish.home == shelter) == 4 }
}

fn Tank.end_night(edit self) {
  claim @school.size >= old @school.size and @calendar == old @calendar
  claim every at, fish in old @school { identical(@school[at], fish.at_dawn()) }
  claim every at, fish in old @school { identical(@school[at].voice, fish.voice) }
  claim every at in (old @school).size..@school.size {
    is_hatched_by(@school[at], old @pairs, @school)
  }

  claim every pair in old @pairs { @has_had_its_chance(pair, (old @school).size) }

  @school = @school.map(fish => fish.at_dawn())
  @goal = first_unmet(@goal, @school)
  hungry = @school.filter(fish => fish.appetite == :hungry).map(fish => fish.id)
  var night = Night {
    number: @calendar.day() - 1,
    fed_count: @school.size - hungry.size,
    hungry,
    hatched: [],
  }

  for at, pair in copy @pairs {
    invariant every done in (old @pairs)[..at] { @has_had_its_chance(done, (old @school).size) }

    fry = @fry_of(pair) else continue
    night.hatched.push(fry.id)
    @next_id += 1
    @school.push(fry)
    @part(pair.first)
  }

  @last_night = night
}

// A pair has a fry if both have eaten, and there's a berth for it.
fn Tank.fry_of(self, pair: Pair) -> Fish? {
  claim if result is some(fry) { fry.id == @next_id and @has_berth(fry.home) }
  claim if result is some(fry) {
    every fish in @school { fish.voice.accent != fry.voice.accent }
  }

  claim if result is some(fry) { fry.parents == pair and is_hatched_by(fry, [pair], @school) }
  claim if result is some(fry)
      and @fish(pair.first) is some(one)
      and @fish(pair.second) is some(other) {
    any luck: Chance {
      fry.voice.range == inherit(one.voice.range, other.voice.range, luck)
    }
  }

  first = @fish(pair.first) else panic("mates are in the tank")
  second = @fish(pair.second) else panic("mates are in the tank")
  if first.appetite != :fed or second.appetite != :fed { return none }

  var rng = random.stream(@seed, @next_id)
  chance = Chance { takes_after_first: rng.chance(0.5), drift: rng.between(-1, 1) }
  range = inherit(first.voice.range, second.voice.range, chance)
  fry = Fish(@next_id, range, try @nursery_for(first), first.body.place, school: @school)
  Fish { ..fry, parents: pair, is_fry: true }
}

// A fry lives with its parents if it can, and otherwise in the first shelter that has room.
pub fn Tank.nursery_for(self, parent: Fish) -> Size? {
  claim if result is some(shelter) { @has_berth(shelter) }
  claim if result is none { @is_full() }

  if @has_berth(parent.home) { return parent.home }
  for shelter in 0..@layout.shelters.size {
    if @has_berth(shelter) { return shelter }
  }

  none
}
