// What's going on in the tank, in words.
import ./chord { in_hertz, letter_of }
import ./courtship { mate_of }
import ./fish { Fish, name_of }
import ./range { forecast }
import ./score { Score }
import ./tank { Night, Tank, berths }
import ./voice { Signal }
import ./words { listed }

pub fn range_of(fish: Fish) -> Text {
  range = fish.voice.range
  (floor, ceiling) = (in_hertz(range.floor()), in_hertz(range.ceiling()))
  "Range {range.label()}, {floor.to_fixed(0)} to {ceiling.to_fixed(0)} Hz"
}

pub fn lineage(fish: Fish) -> Text {
  parents = fish.parents else return "Founder"
  "{if fish.is_fry { "Fry" } else { "Child" }} of {name_of(parents.first)} and {name_of(parents.second)}"
}

pub fn doing(fish: Fish, heard: [Signal]) -> Text {
  letter = letter_of(fish.voice.note)
  if fish.voice.jammer(heard) is some(jammer) {
    gap = in_hertz((jammer.pitch - fish.voice.pitch).abs())
    return "Jammed by {name_of(jammer.sender)}, who is {gap.to_fixed(1)} Hz away."
  }

  if fish.voice.is_in_tune() { return "Humming {letter} in peace." }
  if heard.is_empty() {
    "Out of tune, until it hears another fish."
  } else {
    "Sliding to {letter}."
  }
}

pub fn loneliness(names: [Text]) -> Text {
  if names.size == 1 {
    "{listed(names)} is alone and out of tune, and needs company."
  } else {
    "{listed(names)} are alone and out of tune, and each needs company."
  }
}

pub fn hearing(heard: [Signal]) -> Text {
  strong = heard.filter(signal => signal.is_strong).map(signal => name_of(signal.sender))
  faint = heard.filter(signal => not signal.is_strong).map(signal => name_of(signal.sender))
  match (strong.size, faint.size) {
    (0, 0) => "No signal reaches it, so its pitch won't move."
    (_, 0) => "Hears {briefly(strong)}."
    (0, _) => "Hears {briefly(faint)} faintly."
    else => "Hears {briefly(strong)} strongly, and {briefly(faint)} faintly."
  }
}

fn briefly(names: [Text]) -> Text {
  if names.size > 3 { "{names.size} fish" } else { listed(names) }
}

pub fn prospects(fish: Fish, tank: Tank) -> Text {
  if fish.is_fry { return "A fry can court once it has had a dinner." }
  mate_id =
    mate_of(fish.id, tank.pairs) else return "A pair has to be two grown fish in one shelter."
  mate = tank.fish(mate_id) else panic("mates are in the tank")
  if tank.nursery_for(fish) is none { return "Every shelter is full, so no fry can hatch." }

  // Berths go to the pairs that have been courting longest.
  free = berths * tank.layout.shelters.size - tank.school.size
  has_berth = tank.pairs[..min(free, tank.pairs.size)].any(pair => pair.has(fish.id))
  condition = if has_berth { "If both eat" } else { "If both eat and other pairs leave a berth" }
  ranges = forecast(fish.voice.range, mate.voice.range).map(range => range.label())
  "{condition}, a fry hatches at dawn, with the range {listed(ranges, joiner: "or")}."
}

pub fn night(report: Night) -> Text {
  hungry = report.hungry.map(id => name_of(id))
  meals = if hungry.is_empty() {
    "all {report.fed_count} fish ate"
  } else {
    "{briefly(hungry)} went hungry"
  }

  hatched = report.hatched.map(id => name_of(id))
  "Night {report.number}: {meals}."
    + (if hatched.is_empty() { "" } else { " {briefly(hatched)} hatched." })
}

pub fn murky_night(report: Night) -> Text {
  if report.hungry.is_empty() { return night(report) }
  "Night {report.number}: {report.hungry.size} fish went hungry."
}

// What to say on the morning after a goal is met.
pub fn success(tank: Tank) -> Text {
  if tank.goal is none {
    return "Eighteen fish, and not a throb among them. The tank is perfect."
  }

  if tank.goal == :encore {
    return "The whole chord! Every note is sounding, and every fish is fed."
  }

  if tank.spare_feeders() > 0 {
    return "Goal met. You have a new shelter and a new feeder to hang."
  }

  if tank.spare_shelters() > 0 {
    "Goal met. You have a new shelter to hang."
  } else {
    "Goal met. Every fish found its dinner."
  }
}

pub fn solution(score: Score, par: Int) -> Text {
  way = if score.is_by_ear { "by ear" } else { "with the water cleared" }
  margin = if score.changes == par {
    "at par"
  } else {
    "{(score.changes - par).abs()} {if score.changes > par { "over" } else { "under" }} par"
  }

  "Solved {way} in {score.changes.with_noun("change", "changes")}, {margin}."
}
