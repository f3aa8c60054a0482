// What happens to each fish in one tick. A night's last tick goes on in dawn.stet.
part of tank

// Whether it's night, and this fish is at its own feeder, unjammed.
pub spec fn Tank.lets_feed(self, fish: Fish) -> Bool {
  require fish.home < @layout.shelters.size

  @calendar.is_night()
    and fish.body.place.distance_to(@layout.feeders[@layout.feeder_for(fish.home)]) <= 88.0
    and not is_jammed(fish, @school, @layout)
}

// A fish chirps only by day, and only to a mate whose signal reaches it.
spec fn Tank.lets_chirp(self, fish: Fish) -> Bool {
  not @calendar.is_night() and any mate in @school {
    reaches(mate, fish, @layout) and any pair in @pairs { pair.has(fish.id) and pair.has(mate.id) }
  }
}

pub fn Tank.tick(edit self) {
  claim @school.size >= old @school.size
  claim @calendar.ticks == old @calendar.ticks + 1 and identical(@layout, old @layout)

  // Each voice answers the signals that reach its own position, and keeps its range.
  claim every at, fish in old @school {
    @school[at].id == fish.id
      and @school[at].voice.range == fish.voice.range
      and @school[at].voice == fish.voice.after(
        signals_at(fish, old @school, old @layout),
        (old @calendar).whim_for(fish.id),
        calls_to: serenaded_by(fish.id, old @pairs, old @calendar),
      )
  }

  // Each fish counts its clear ticks in a row. It eats at dawn just if they make three seconds.
  claim every at, fish in old @school {
    @school[at].clear_ticks == (if (old self).lets_feed(fish) { fish.clear_ticks + 1 } else { 0 })
  }

  claim every at, fish in old @school {
    @school[at].appetite
      == if not @calendar.is_dawn() {
        fish.appetite
      } else if @school[at].clear_ticks >= 3 * 60 {
        :fed
      } else {
        :hungry
      }
  }

  // A fry grows up just when it has had a dinner.
  claim every at, fish in old @school {
    @school[at].is_fry
      == (fish.is_fry and not (@calendar.is_dawn() and @school[at].appetite == :fed))
  }

  // A fish that no signal reaches keeps its pitch.
  claim every at, fish in old @school {
    if not (old @school).any(other => reaches(other, fish, old @layout)) {
      @school[at].voice.pitch == fish.voice.pitch
    }
  }

  claim every at, fish in old @school {
    if @school[at].voice.is_chirping { (old self).lets_chirp(fish) }
  }

  // A fish joins the tank only at dawn, and only as the fry of a pair that was courting.
  claim every at in (old @school).size..@school.size {
    @calendar.is_dawn() and is_hatched_by(@school[at], old @pairs, @school)
  }

  // A pair that have both eaten do have a fry, unless every berth is taken.
  claim every pair in old @pairs {
    if @calendar.is_dawn() { @has_had_its_chance(pair, (old @school).size) }
  }

  @school = @school.map(fish => @a_tick_later(fish))
  @calendar.ticks += 1
  if @calendar.is_dawn() { @end_night() }
}

// Every fish answers the tank as it was, so the order of the school doesn't matter.
fn Tank.a_tick_later(self, fish: Fish) -> Fish {
  proved require fish.home < @layout.shelters.size

  claim result.id == fish.id and result.home == fish.home
  claim if result.voice.is_chirping { @lets_chirp(fish) }
  claim if not @school.any(other => reaches(other, fish, @layout)) {
    result.voice.pitch == fish.voice.pitch
  }

  claim result.clear_ticks == (if @lets_feed(fish) { fish.clear_ticks + 1 } else { 0 })

  heard = signals_at(fish, @school, @layout)
  can_feed = @calendar.is_night()
    and routine.is_at_feeder(fish, @layout)
    and fish.voice.jammer(heard) is none
  calls_to = serenaded_by(fish.id, @pairs, @calendar)
  Fish {
    ..fish,
    voice: fish.voice.after(heard, @calendar.whim_for(fish.id), calls_to),
    body: fish.body.toward(routine.pose_for(fish, @school, @layout, @calendar)),
    clear_ticks: if can_feed { fish.clear_ticks + 1 } else { 0 },
  }
}
