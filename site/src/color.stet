// Pitches as places and colors, for the pictures. Equal musical steps get equal room.
import ./chord { pitch_of, top_note }

// 0 is the chord's bottom note, and 1 is its top.
pub fn height_in_chord(pitch: Int) -> F64 {
  bottom = F64(pitch_of(0))
  (F64(pitch) / bottom).ln() / (F64(pitch_of(top_note)) / bottom).ln()
}

// Low notes are red, and high ones are violet.
pub fn hue_of(pitch: Int) -> F64 { (15.0 + 300.0 * height_in_chord(pitch)).round() }

expect hue_of(pitch_of(0)) == 15.0 and hue_of(pitch_of(top_note)) == 315.0
