// What the keeper hears: one plain tone for each fish. Nothing here depends on the time, or on who
// is jammed, so a throb can only be two of these tones beating against each other.
import ./fish { Fish }
import ./layout { width }
import ./point { Point }
import ./tank { Tank, holds_twenty }

// Loudness is counted in parts of this, which is the most that the speaker can play undistorted.
pub const full_scale = 10_000

// How much of the mix a fish gets, beside the others. Even the furthest is never quite lost. The
// steps are fine enough that a far fish can't be heard to cross one.
const full_weight = 10_000
const least_weight = 200
type Weight = Int where least_weight <= it <= full_weight

// A small school isn't turned up any louder than six fish would be.
const least_total_weight = 6 * full_weight

// A fish this far from the keeper's ear is at half of its weight.
pub const earshot = 130.0

// `pan` runs from -1 on the left to 1 on the right.
pub data Tone { fish: Int, pitch: Int, loudness: Int, pan: F64 }

// `ear` is where the keeper is listening, or none for the whole tank at once.
pub fn tones(school: [Fish], ear: Point? = none) -> List<Tone> {
  claim result.size == school.size
  claim every at, fish in school {
    result[at].fish == fish.id and result[at].pitch == fish.voice.sounding()
  }

  // In a school of any size that the tank can hold, no fish is silent.
  claim if school.size <= 200 {
    every tone in result { tone.loudness > 0 }
  }

  // Listening to the whole tank, every fish gets the same share.
  claim if ear is none {
    every tone in result { tone.loudness == full_scale / max(school.size, 6) }
  }

  // Distortion would add tones that no fish makes.
  claim result.sum(tone => tone.loudness) <= full_scale

  total = school.sum(fish => weight(fish.body.place, ear))
  unit = max(total, least_total_weight)
  school.map(fish => Tone {
    fish: fish.id,
    pitch: fish.voice.sounding(),
    loudness: full_scale * weight(fish.body.place, ear) / unit,
    pan: (fish.body.place.x / width - 0.5) * 1.2,
  })
}

// A tone's loudness and side come from where the fish are. That no fish moves in a way that throbs
// is only tested.
pub proof fn only_places_set_levels(school: [Fish], others: [Fish], ear: Point?) {
  require school.size == others.size
  require every at, fish in school { identical(fish.body.place, others[at].body.place) }

  claim every at, tone in tones(school, ear) {
    tone.loudness == tones(others, ear)[at].loudness
      and identical(tone.pan, tones(others, ear)[at].pan)
  }
}

// Each fish of any tank has just one tone, which is in its range and at least 0.1% of full scale.
pub proof fn sounds_each_fish_once(tank: Tank, ear: Point?) {
  spec heard = tones(tank.school, ear)
  claim every at, fish in tank.school {
    fish.voice.range.holds(heard[at].pitch)
      and heard[at].loudness >= 10
      and every other, tone in heard { (tone.fish == fish.id) == (other == at) }
  }

  holds_twenty(tank)
}

// This falls off smoothly, so that a fish that's rocking in place doesn't seem to throb.
fn weight(place: Point, ear: Point?) -> Weight {
  distance = place.distance_to(ear else return full_weight)
  (F64(full_weight) / (1.0 + (distance / earshot).powi(4))).to_int_clamped(
    least_weight, full_weight,
  )
}
