import ./point { Point }
import ./range { Range }

// Fed fish, whose ranges start on each of these notes in turn.
fn fed(count: Int, lowest_notes: [Int]) -> List<Fish> {
  List.filled_by(count, id => {
    lowest = lowest_notes[id / 2 % lowest_notes.size]
    Fish { ..Fish(id, Range { lowest, highest: lowest + 1 }, 0, Point {}), appetite: :fed }
  })
}

test "one good night can meet several goals, and a smaller one takes none back" {
  expect first_unmet(:peace, fed(3, [2])) == :peace
  expect first_unmet(:peace, fed(4, [2])) == :family
  expect first_unmet(:peace, fed(8, [2])) == :choir
  expect first_unmet(:crowd, fed(2, [2])) == :crowd
  expect first_unmet(none, fed(2, [2])) is none
}

test "one hungry fish spoils a night, however many ate" {
  var school = fed(8, [2])
  school[7].appetite = :hungry
  expect first_unmet(:peace, school) == :peace
}

test "the whole chord needs every note" {
  expect first_unmet(:chord, fed(16, [0, 2, 4])) == :chord
  expect first_unmet(:chord, fed(16, [0, 2, 4, 5])) == :encore
  expect first_unmet(:chord, fed(18, [0, 2, 4, 5])) is none
}
