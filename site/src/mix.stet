// What the keeper hears: one plain tone for each fish. Nothing here depends on the time, or on who
// is jammed, so a throb can only be two of these tones beating against each other.
import ./fish { Fish }
import ./layout { width }

// Loudness is counted in parts of this, which is the most that the speaker can play undistorted.
pub const full_scale = 10_000

// A small school isn't turned up any louder than one of this size.
const smallest_share = 6

// `pan` runs from -1 on the left to 1 on the right.
pub data Tone { fish: Int, pitch: Int, loudness: Int, pan: F64 }

pub fn tones(school: [Fish]) -> List<Tone> {
  claim result.size == school.size
  claim every at, fish in school {
    result[at].fish == fish.id and result[at].pitch == fish.voice.sounding()
  }

  // Distortion would add tones that no fish makes.
  claim every tone in result { tone.loudness * school.size <= full_scale }

  share = full_scale / max(school.size, smallest_share)
  school.map(fish => Tone {
    fish: fish.id,
    pitch: fish.voice.sounding(),
    loudness: share,
    pan: (fish.body.place.x / width - 0.5) * 1.2,
  })
}
