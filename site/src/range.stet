// The pitches that a fish can make, and how they pass from parents to their fry.
import json { Json }
import ./chord { Note, hertz, letter_of, pitch_of, top_note }

// A range runs this far past its outermost notes.
pub const margin = 3 * hertz

// A range covers two or three notes.
pub data Range { lowest: Note, highest: Note } where 1 <= highest - lowest <= 2
pub Range is Json

pub fn Range.floor(self) -> Int { pitch_of(@lowest) - margin }
pub fn Range.ceiling(self) -> Int { pitch_of(@highest) + margin }
pub fn Range.holds(self, pitch: Int) -> Bool { @floor() <= pitch <= @ceiling() }
pub fn Range.has_note(self, note: Int) -> Bool { @lowest <= note <= @highest }
pub fn Range.span(self) -> Int { @highest - @lowest }
pub fn Range.label(self) -> Text { "{letter_of(@lowest)}–{letter_of(@highest)}" }

pub type Drift = Int where -1 <= it <= 1

// The luck of one hatching.
pub data Chance { takes_after_first: Bool, drift: Drift }

// The rule of inheritance, which is kept apart from the code.
pub spec fn Range.takes_after(self, one: Range, other: Range) -> Bool {
  (@lowest - one.lowest).abs() <= 1 and @highest - @lowest == other.highest - other.lowest
}

// A fry's range starts where one parent's does, give or take a note, and is as wide as the other's.
pub fn inherit(first: Range, second: Range, chance: Chance) -> Range {
  claim result.span() == (if chance.takes_after_first { second } else { first }).span()

  claim (result.lowest - (if chance.takes_after_first { first } else { second }).lowest).abs() <= 1

  // No fry can reach further than a note below its parents, or two above them.
  claim result.lowest >= min(first.lowest, second.lowest) - 1
  claim result.highest <= max(first.highest, second.highest) + 2

  (place, width) = if chance.takes_after_first { (first, second) } else { (second, first) }
  lowest = (place.lowest + chance.drift).clamp(0, top_note - width.span())
  Range { lowest, highest: lowest + width.span() }
}

// Each range that these parents' fry could have, from the lowest up.
pub fn forecast(first: Range, second: Range) -> List<Range> {
  var ranges = List<Range>()
  for takes_after_first in [true, false] {
    for drift in -1..=1 {
      range = inherit(first, second, Chance { takes_after_first, drift })
      if not ranges.has(range) { ranges.push(range) }
    }
  }

  ranges.sorted_by(range => (range.lowest, range.highest))
}
