// The whole tank: what happens in it with each tick, and what its keeper can do.
import ./calendar { Calendar }
import ./fish { Fish }
import ./hearing { reaches, signals_at }
import ./layout { Layout, Piece }
import ./point { Point }
import ./range { Range }
import ./routine
import ./voice { Whim }

// How many fish can live in one shelter.
pub const berths = 4

pub table Refusal | reason: Str {
  no_such_fish    | "That fish has left the tank."
  shelter_is_full | "That shelter is full."
}

pub type Tank {
  pub readonly school: List<Fish>,
  pub readonly layout: Layout,
  pub readonly calendar: Calendar = Calendar {},
}
  claim every fish in @school { fish.home < @layout.shelters.size }
  claim every later in 0..@school.size {
    every earlier in 0..later { @school[earlier].id < @school[later].id }
  }

// The tank starts with a problem to hear: three fish share a shelter, and have two notes among
// them.
pub fn Tank.new() -> Tank {
  layout = Layout()
  (low, high) = (Range { lowest: 2, highest: 3 }, Range { lowest: 3, highest: 5 })
  (first, second) = (layout.shelters[0], layout.shelters[1])
  step = Point { y: 28.0 }
  school: List<Fish> = [
    Fish(0, low, 0, first - step),
    Fish(1, low, 0, first),
    Fish(2, low, 0, first + step),
    Fish(3, high, 1, second),
  ]
  Tank { school, layout }
}

pub fn Tank.fish(self, id: Int) -> read Fish? { @school.first_where(fish => fish.id == id) }

pub fn Tank.residents(self, shelter: Int) -> List<Fish> {
  @school.filter(fish => fish.home == shelter)
}

pub fn Tank.has_berth(self, shelter: Int) -> Bool {
  0 <= shelter < @layout.shelters.size and @school.count(fish => fish.home == shelter) < berths
}

pub fn Tank.tick(edit self) {
  // A fish that no signal reaches keeps its pitch.
  claim every at, fish in old @school {
    if not (old @school).any(other => reaches(other, fish, old @layout)) {
      @school[at].voice.pitch == fish.voice.pitch
    }
  }

  @school = @school.map(fish => @a_tick_later(fish))
  @calendar.ticks += 1
  if @calendar.is_dawn() { @end_night() }
}

// Every fish answers the tank as it was, so the order of the school doesn't matter.
fn Tank.a_tick_later(self, fish: Fish) -> Fish {
  heard = signals_at(fish, @school, @layout)
  can_feed = @calendar.is_night()
    and routine.is_at_feeder(fish, @layout)
    and fish.voice.jammer(heard) is none
  Fish {
    ..fish,
    voice: fish.voice.after(heard, whim_of(fish.id, @calendar)),
    body: fish.body.toward(routine.pose_for(fish, @school, @layout, @calendar)),
    clear_ticks: if can_feed { fish.clear_ticks + 1 } else { 0 },
  }
}

// This only has to differ from fish to fish, and from tick to tick.
fn whim_of(id: Size, calendar: Calendar) -> Whim {
  (now, own) = (calendar.ticks % 10_007, id % 10_007)
  (now + 31 * own) * (now % 97 + own + 1) % 149
}

fn Tank.end_night(edit self) {
  for edit fish in @school {
    fish.appetite = if fish.has_found_food() { :fed } else { :hungry }
  }
}

pub fn Tank.serve_dinner(edit self) { @calendar.skip_to_dusk() }
pub fn Tank.move(edit self, piece: Piece, place: Point) { @layout.move(piece, place) }

// Gives a fish another shelter, which it then swims to.
pub fn Tank.rehome(edit self, id: Int, shelter: Int) {
  at = @school.find_where(fish => fish.id == id) else fail Refusal.no_such_fish
  if @school[at].home == shelter { return }
  if not @has_berth(shelter) { fail Refusal.shelter_is_full }
  @school[at].home = shelter
}
