// The notes on which a fish can rest. They are a stack of pure thirds, so any of them sound well
// together, and no two are close enough to throb.

// A pitch is counted in hundredths of a hertz, so that the rules about it are exact.
pub const hertz = 100

// Every fish's pitch is well inside these bounds.
pub type Pitch = Int where 0 <= it <= 1000 * hertz

pub const top_note = 6

// A note is known by its place in the stack, from the bottom.
pub type Note = Int where 0 <= it <= top_note

pub table pitch_of(note: Note) -> Int {
  0    => 176 * hertz
  1    => 220 * hertz
  2    => 264 * hertz
  3    => 330 * hertz
  4    => 396 * hertz
  5    => 495 * hertz
  else => 594 * hertz
}

pub table letter_of(note: Note) -> Str {
  0    => "F"
  1    => "A"
  2    => "C"
  3    => "E"
  4    => "G"
  5    => "B"
  else => "D"
}

pub fn in_hertz(pitch: Int) -> F64 { F64(pitch) / F64(hertz) }

// Every note is more than 40 Hz above the one below it, which is too far apart to throb.
claim every note in 1..=top_note { pitch_of(note) - pitch_of(note - 1) > 40 * hertz }

expect letter_of(3) == "E" and in_hertz(pitch_of(3)) == 330.0

test "each note is a pure major or minor third above the last" {
  note = each(1..=top_note)
  (lower, upper) = (pitch_of(note - 1), pitch_of(note))
  expect upper * 4 == lower * 5 or upper * 5 == lower * 6
}
