// What the keeper works toward, in order. A goal is met by a night on which every fish eats.
import json { Json }
import ./chord { top_note }
import ./fish { Fish }

// `shelters` and `feeders` are how many the keeper may hang while working toward that goal.
pub table Goal | fish: Int | notes: Int   | shelters: Int | feeders: Int | title: Str {
  peace        | 4         | 0            | 2             | 2            | "Quiet the throb"
  family       | 6         | 0            | 2             | 2            | "Start a family"
  choir        | 9         | 0            | 3             | 2            | "Spread out"
  crowd        | 12        | 0            | 4             | 3            | "Fill the tank"
  chord        | 16        | top_note + 1 | 5             | 3            | "The whole chord"
  encore       | 18        | top_note + 1 | 5             | 3            | "Encore"
}

pub Goal is Json

pub fn Goal.next(self) -> Goal? { Goal.all.get(Int(self) + 1) }

// The notes that these fish are on, from the bottom up.
pub fn notes_of(school: [Fish]) -> List<Int> {
  List
    .filled_by(top_note + 1, note => note)
    .filter(note => school.any(fish => fish.voice.note == note and fish.voice.is_on_note()))
}

pub fn Goal.is_met_by(self, school: [Fish]) -> Bool {
  school.size >= @fish
    and notes_of(school).size >= @notes
    and school.all(fish => fish.appetite == :fed)
}

// The first goal, from this one on, that a night has left unmet. It's none once they're all done.
pub fn first_unmet(current: Goal?, school: [Fish]) -> Goal? {
  from = try current
  Goal.all.first_where(goal => Int(goal) >= Int(from) and not goal.is_met_by(school))
}

pub fn Goal.request(self) -> Text {
  "Keep {@fish} fish or more, and feed them all in one night"
    + (if @notes > 0 { ", on all {@notes} notes." } else { "." })
}

pub table advice(goal: Goal) -> Str {
  :peace  => "Fish on one note throb, and can't find food. Drag one from Moss to Reed."
  :family => "Click a fish, and choose a roommate for it to court."
  :choir  => "Fish at one feeder need a note each, so breed for higher and lower ranges."
  :crowd  => "Keep feeders far apart, or hang a shelter between them as a screen."
  :chord  => "A fish keeps its note until it's crowded off, so crowd one onto each missing note."
  :encore => "That takes seven fish at one feeder, seven at another, and four at the last."
}
