// What the keeper hears: one plain tone for each fish. Nothing here depends on the time, or on who
// is jammed, so a throb can only be two of these tones beating against each other.
import ./fish { Fish }
import ./layout { width }
import ./point { Point }
import ./tank { Tank, holds_twenty }

// Loudness is counted in parts of this, which is the most that the speaker can play undistorted.
pub const full_scale = 10_000

// How much of the mix a fish gets, beside the others. Even the furthest is never quite lost. The
// steps are fine enough that a far fish can't be heard to cross one.
const full_weight = 10_000
const least_weight = 200
type Weight = Int where least_weight <= it <= full_weight

// A small school isn't turned up any louder than six fish would be.
const least_total_weight = 6 * full_weight

// A fish this far from the keeper's ear is at half of its weight.
pub const earshot = 130.0

// A fish that's singled out is 1.8 times as loud as a founder.
const single_loudness = 3000

// The others together are no louder than this. Each gets a twentieth, which is just enough not to
// be lost.
const others_total_loudness = 200

// What the keeper is listening to.
pub type Focus = whole_tank | near(place: Point) | single(id: Int)

// `pan` runs from -1 on the left to 1 on the right.
pub data Tone { fish: Int, pitch: Int, loudness: Int, pan: F64 }

pub fn tones(school: [Fish], focus: Focus = :whole_tank) -> List<Tone> {
  claim result.size == school.size
  claim every at, fish in school {
    result[at].fish == fish.id and result[at].pitch == fish.voice.sounding()
  }

  // In a school of any size that the tank can hold, no fish is silent.
  claim if school.size <= 200 {
    every tone in result { tone.loudness > 0 }
  }

  // Listening to the whole tank, every fish gets the same share.
  claim if focus is :whole_tank {
    every tone in result { tone.loudness == full_scale / max(school.size, 6) }
  }

  // Distortion would add tones that no fish makes.
  claim result.sum(tone => tone.loudness) <= full_scale

  match focus {
    :whole_tank => blend(school, none)
    :near(place) => blend(school, place)
    :single(id) => single_out(school, id)
  }
}

// `ear` is where the keeper is listening, or none for the whole tank at once.
fn blend(school: [Fish], ear: Point?) -> List<Tone> {
  claim result.sum(tone => tone.loudness) <= full_scale

  total = school.sum(fish => weight(fish.body.place, ear))
  unit = max(total, least_total_weight)
  heard = school.map(fish => tone_of(fish, full_scale * weight(fish.body.place, ear) / unit))
  prove heard.sum(tone => tone.loudness)
    == school.sum(fish => full_scale * weight(fish.body.place, ear) / unit)
  heard
}

fn single_out(school: [Fish], id: Int) -> List<Tone> {
  claim result.sum(tone => tone.loudness) <= single_loudness + others_total_loudness

  var heard = school.map(fish => tone_of(fish, others_total_loudness / max(school.size, 20)))
  prove heard.sum(tone => tone.loudness) <= others_total_loudness
  if school.find_where(fish => fish.id == id) is some(at) { heard[at].loudness = single_loudness }
  heard
}

fn tone_of(fish: Fish, loudness: Int) -> Tone {
  Tone {
    fish: fish.id,
    pitch: fish.voice.sounding(),
    loudness,
    pan: (fish.body.place.x / width - 0.5) * 1.2,
  }
}

// A tone's loudness and side come from where the fish are, and which is singled out. That no fish
// moves in a way that throbs is only tested.
pub proof fn only_places_set_levels(school: [Fish], others: [Fish], focus: Focus) {
  require school.size == others.size
  require every at, fish in school { identical(fish.body.place, others[at].body.place) }
  require if focus is :single(_) {
    every at, fish in school { fish.id == others[at].id }
  }

  claim every at, tone in tones(school, focus) {
    tone.loudness == tones(others, focus)[at].loudness
      and identical(tone.pan, tones(others, focus)[at].pan)
  }
}

// Each fish of any tank has just one tone, which is in its range and at least 0.1% of full scale.
pub proof fn sounds_each_fish_once(tank: Tank, focus: Focus) {
  spec heard = tones(tank.school, focus)
  claim every at, fish in tank.school {
    fish.voice.range.holds(heard[at].pitch)
      and heard[at].loudness >= 10
      and every other, tone in heard { (tone.fish == fish.id) == (other == at) }
  }

  holds_twenty(tank)
}

// In any tank, the fish that's singled out has one strength, which is one to two times a founder's,
// and at least ten times that of the rest together. It's heard from its usual side.
pub proof fn stands_out(tank: Tank, at: Size) {
  require at < tank.school.size

  spec id = tank.school[at].id
  spec heard = tones(tank.school, :single(id))
  claim heard[at].fish == id and heard[at].loudness == 3000
  claim heard[at].loudness >= 10 * (heard.sum(tone => tone.loudness) - heard[at].loudness)
  claim identical(heard[at].pan, tones(tank.school)[at].pan)
  claim every founders: List<Fish> {
    if founders.size == 4 {
      every tone in tones(founders) { tone.loudness <= heard[at].loudness <= 2 * tone.loudness }
    }
  }
}

// This falls off smoothly, so that a fish that's rocking in place doesn't seem to throb.
fn weight(place: Point, ear: Point?) -> Weight {
  distance = place.distance_to(ear else return full_weight)
  (F64(full_weight) / (1.0 + (distance / earshot).powi(4))).to_int_clamped(
    least_weight, full_weight,
  )
}
