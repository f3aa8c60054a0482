// The notes on which a fish can rest. They are a stack of pure thirds, so any of them sound well
// together, and no two are close enough to throb.

// A pitch is counted in hundredths of a hertz, so that the rules about it are exact.
pub const hertz = 100

// Every fish's pitch is well inside these bounds.
pub type Pitch = Int where 0 <= it <= 1000 * hertz

pub const top_note = 6

// A note is known by its place in the stack, from the bottom.
pub type Note = Int where 0 <= it <= top_note

pub table pitch_of(note: Note) -> Int {
  0    => 176 * hertz
  1    => 220 * hertz
  2    => 264 * hertz
  3    => 330 * hertz
  4    => 396 * hertz
  5    => 495 * hertz
  else => 594 * hertz
}

pub table letter_of(note: Note) -> Str {
  0    => "F"
  1    => "A"
  2    => "C"
  3    => "E"
  4    => "G"
  5    => "B"
  else => "D"
}

pub fn in_hertz(pitch: Int) -> F64 { F64(pitch) / F64(hertz) }

// The notes go from the bottom up. An unbroken run of three or more has a name, and any others are
// spelled out.
pub fn name_of_chord(notes: [Int]) -> Text {
  letters = notes.map(note => letter_of(note))
  name_of_run(letters.join(""))
    else (if notes.is_empty() { "Sliding" } else { letters.join(" · ") })
}

table name_of_run(letters: Str) -> Str? {
  "FAC"     => "F major"
  "FACE"    => "F major 7"
  "FACEG"   => "F major 9"
  "FACEGB"  => "F major 9 ♯11"
  "FACEGBD" => "F major 13 ♯11"
  "ACE"     => "A minor"
  "ACEG"    => "A minor 7"
  "ACEGB"   => "A minor 9"
  "ACEGBD"  => "A minor 11"
  "CEG"     => "C major"
  "CEGB"    => "C major 7"
  "CEGBD"   => "C major 9"
  "EGB"     => "E minor"
  "EGBD"    => "E minor 7"
  "GBD"     => "G major"
  else      => none
}

// Every note is more than 40 Hz above the one below it, which is too far apart to throb.
claim every note in 1..=top_note { pitch_of(note) - pitch_of(note - 1) > 40 * hertz }

expect name_of_chord([1, 2, 3, 4]) == "A minor 7" and name_of_chord([2, 4]) == "C · G"
expect letter_of(3) == "E" and in_hertz(pitch_of(3)) == 330.0

test "each note is a pure major or minor third above the last" {
  note = each(1..=top_note)
  (lower, upper) = (pitch_of(note - 1), pitch_of(note))
  expect upper * 4 == lower * 5 or upper * 5 == lower * 6
}
