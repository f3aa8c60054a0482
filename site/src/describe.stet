// A fish's situation, in words.
import ./chord { in_hertz, letter_of }
import ./fish { Fish, name_of }
import ./voice { Signal }
import ./words { listed }

pub fn range_of(fish: Fish) -> Text {
  range = fish.voice.range
  (floor, ceiling) = (in_hertz(range.floor()), in_hertz(range.ceiling()))
  "Range {range.label()}, {floor.to_fixed(0)} to {ceiling.to_fixed(0)} Hz"
}

pub fn doing(fish: Fish, heard: [Signal]) -> Text {
  letter = letter_of(fish.voice.note)
  if fish.voice.jammer(heard) is some(jammer) {
    gap = in_hertz((jammer.pitch - fish.voice.pitch).abs())
    return "Jammed by {name_of(jammer.sender)}, who is {gap.to_fixed(1)} Hz away."
  }

  if fish.voice.is_on_note() { return "Humming {letter} in peace." }
  if heard.is_empty() { "Resting between notes." } else { "Sliding to {letter}." }
}

pub fn hearing(heard: [Signal]) -> Text {
  strong = heard.filter(signal => signal.is_strong).map(signal => name_of(signal.sender))
  faint = heard.filter(signal => not signal.is_strong).map(signal => name_of(signal.sender))
  match (strong.size, faint.size) {
    (0, 0) => "No signal reaches it, so its pitch won't move."
    (_, 0) => "Hears {briefly(strong)}."
    (0, _) => "Hears {briefly(faint)} faintly."
    else => "Hears {briefly(strong)} strongly, and {briefly(faint)} faintly."
  }
}

fn briefly(names: [Text]) -> Text {
  if names.size > 3 { "{names.size} fish" } else { listed(names) }
}
