// What follows from the claims under `Tank`. None of this runs.
part of tank

pub proof fn holds_twenty(tank: Tank) {
  claim tank.school.size <= 20

  fill_berths(tank.school, tank.layout.shelters.size)
}

proof fn fill_berths(school: [Fish], shelters: Size) {
  require every shelter in 0..shelters { school.count(fish => fish.home == shelter) <= berths }

  claim school.count(fish => fish.home < shelters) <= berths * shelters

  if shelters > 0 {
    fill_berths(school, shelters - 1)
    prove school.count(fish => fish.home < shelters)
      == school.count(fish => fish.home < shelters - 1)
        + school.count(fish => fish.home == shelters - 1)
  }
}

// No two fish that are in tune have just the same pitch, so they can't cancel each other for good.
pub proof fn has_no_unison(tank: Tank) {
  require have_own_accents(tank.school)

  claim every i, one in tank.school {
    every j, other in tank.school {
      if i != j and one.voice.is_in_tune() and other.voice.is_in_tune() {
        one.voice.pitch != other.voice.pitch
      }
    }
  }
}
