// Which signals reach a fish. This is all that its voice is ever told.
import ./fish { Fish }
import ./layout { Layout }
import ./voice { Signal }

// Whether one fish's signal gets to another's position at all.
pub fn reaches(sender: Fish, listener: Fish, layout: Layout) -> Bool {
  claim result
    == (sender.id != listener.id and layout.carries(sender.body.place, listener.body.place))

  sender.id != listener.id and layout.reach(sender.body.place, listener.body.place) != :silent
}

// A chirp is too brief to blur anything, so a signal has the sender's steady pitch.
pub fn signals_at(listener: Fish, school: [Fish], layout: Layout) -> List<Signal> {
  claim result == school.filter(sender => reaches(sender, listener, layout)).map(sender => Signal {
    sender: sender.id,
    pitch: sender.voice.pitch,
    is_strong: layout.reach(sender.body.place, listener.body.place) == :strong,
  })

  claim result.is_empty() == not school.any(sender => reaches(sender, listener, layout))
  claim every signal in result {
    any sender in school {
      sender.id == signal.sender and reaches(sender, listener, layout)
    }
  }

  var heard = List<Signal>()
  for sender in school {
    reach = layout.reach(sender.body.place, listener.body.place)
    if sender.id == listener.id or reach == :silent { continue }
    heard.push(Signal { sender: sender.id, pitch: sender.voice.pitch, is_strong: reach == :strong })
  }

  heard
}

// A fish is jammed by any other that's near, in open water, and less than 12 Hz away.
pub spec fn is_jammed(listener: Fish, school: [Fish], layout: Layout) -> Bool {
  any sender in school {
    sender.id != listener.id
      and layout.carries_strongly(sender.body.place, listener.body.place)
      and (sender.voice.pitch - listener.voice.pitch).abs() < 12_00
  }
}

// The signals that a voice is told of jam it just then.
pub proof fn feels_each_jam(listener: Fish, school: [Fish], layout: Layout) {
  claim (listener.voice.jammer(signals_at(listener, school, layout)) is not none)
    == is_jammed(listener, school, layout)
}

// The fish that are out of tune and hear nobody. They stay so until they have company.
pub fn stranded(school: [Fish], layout: Layout) -> List<Fish> {
  claim identical(result, school.filter(fish => {
    not fish.voice.is_in_tune() and not school.any(other => reaches(other, fish, layout))
  }))

  school.filter(fish => not fish.voice.is_in_tune() and signals_at(fish, school, layout).is_empty())
}

// Two fish that blur each other's senses.
pub data Jam { first: Fish, second: Fish }

// How many times a second the pair throb, in hundredths.
pub fn Jam.beat(self) -> Int { (@first.voice.pitch - @second.voice.pitch).abs() }

pub fn Jam.involves(self, id: Int) -> Bool { @first.id == id or @second.id == id }

pub fn jams(school: [Fish], layout: Layout) -> List<Jam> {
  var found = List<Jam>()
  for at, first in school {
    for second in school[at + 1..] {
      heard = signals_at(first, [second], layout)
      if first.voice.jammer(heard) is not none { found.push(Jam { first, second }) }
    }
  }

  found
}
