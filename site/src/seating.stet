// Who eats with whom, and whether they can all fit.
import math { tau }
import ./chord { Note, letter_of, top_note }
import ./fish { Fish }
import ./layout { Layout, dining_ring }
import ./point { Point }
import ./words { listed }

pub fn shelters_at(feeder: Int, layout: Layout) -> List<Int> {
  List
    .filled_by(layout.shelters.size, shelter => shelter)
    .filter(shelter => layout.feeder_for(shelter) == feeder)
}

pub fn diners_at(feeder: Int, school: [Fish], layout: Layout) -> List<Fish> {
  school.filter(fish => layout.feeder_for(fish.home) == feeder)
}

// Fish who are confined to a run of notes, and who outnumber them.
pub data Squeeze { names: List<Text>, lowest: Note, highest: Note }

// The narrowest squeeze among these diners. If there's none, each can have a note of its own.
pub fn squeeze(diners: [Fish]) -> Squeeze? {
  for span in 1..=top_note {
    for lowest in 0..=top_note - span {
      highest = lowest + span
      confined = diners.filter(fish => {
        fish.voice.range.lowest >= lowest and fish.voice.range.highest <= highest
      })

      if confined.size > span + 1 {
        return Squeeze { names: confined.map(fish => fish.name()), lowest, highest }
      }
    }
  }

  none
}

pub fn Squeeze.describe(self) -> Text {
  notes = "{letter_of(@lowest)}–{letter_of(@highest)}"
  "{listed(@names)} have only {@highest - @lowest + 1} notes among them ({notes})."
}

// Whether a fish at one feeder could jam a fish at the other.
pub fn overhears(feeder: Int, other: Int, layout: Layout) -> Bool {
  feeder != other and seats(layout.feeders[feeder]).any(seat => {
    seats(layout.feeders[other]).any(across => layout.reach(seat, across) == :strong)
  })
}

fn seats(feeder: Point) -> List<Point> {
  List.filled_by(16, seat => {
    angle = tau * F64(seat) / 16.0
    feeder + Point { x: angle.cos(), y: angle.sin() } * dining_ring
  })
}
