const c_to_e = Range { lowest: 2, highest: 3 }
const e_to_b = Range { lowest: 3, highest: 5 }

fn labels(first: Range, second: Range) -> List<Text> {
  forecast(first, second).map(range => range.label())
}

test "a range runs 3 Hz past its notes" {
  expect c_to_e.holds(261_00) and c_to_e.holds(333_00)
  expect not c_to_e.holds(260_99) and not c_to_e.holds(333_01)
}

test "a fry takes its place from one parent and its width from the other" {
  fry = inherit(c_to_e, e_to_b, Chance { takes_after_first: true, drift: 0 })
  expect fry.label() == "C–G"
  expect labels(c_to_e, c_to_e) == ["A–C", "C–E", "E–G"]
  expect labels(c_to_e, e_to_b) == ["A–E", "C–E", "C–G", "E–G", "E–B", "G–B"]
}

test "a family can't drift off either end of the chord" {
  (bottom, top) = (Range { lowest: 0, highest: 1 }, Range { lowest: 5, highest: 6 })
  expect labels(bottom, bottom) == ["F–A", "A–C"]
  expect labels(top, top) == ["G–B", "B–D"]
}

test "the forecast has whatever hatches" (first: Range, second: Range, chance: Chance) {
  expect forecast(first, second).has(inherit(first, second, chance))
}
