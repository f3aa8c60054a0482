// The tank's days and nights. Electric fish rest by day, and come out to eat in the dark.
import json { Json }
import ./voice { Whim, ticks_a_second }

pub const day_ticks = 24 * ticks_a_second
pub const night_ticks = 20 * ticks_a_second
const cycle_ticks = day_ticks + night_ticks

pub data Calendar { ticks: Size = 0 }
pub Calendar is Json

// The first day is 1, and its night has the same number.
pub fn Calendar.day(self) -> Int { @ticks / cycle_ticks + 1 }
pub fn Calendar.is_night(self) -> Bool { @ticks % cycle_ticks >= day_ticks }
pub fn Calendar.is_dawn(self) -> Bool { @ticks % cycle_ticks == 0 }
pub fn Calendar.seconds(self) -> F64 { F64(@ticks) / F64(ticks_a_second) }

// How long it is until the next dusk or dawn.
pub fn Calendar.ticks_left(self) -> Int {
  (if @is_night() { cycle_ticks } else { day_ticks }) - @ticks % cycle_ticks
}

pub fn Calendar.seconds_left(self) -> Int { @ticks_left().ceil_div(ticks_a_second) }

// This only has to differ from fish to fish, and from tick to tick.
pub fn Calendar.whim_for(self, id: Size) -> Whim {
  (now, own) = (@ticks % 10_007, id % 10_007)
  (now + 31 * own) * (now % 97 + own + 1) % 149
}

// Dawn comes every 44 seconds, and the last 20 of those are the night.
pub proof fn keeps_time(calendar: Calendar) {
  claim calendar.is_dawn() == (calendar.ticks % (44 * 60) == 0)
  claim calendar.is_night() == (calendar.ticks % (44 * 60) >= 24 * 60)
}

pub fn Calendar.skip_to_dusk(edit self) {
  claim @is_night() and @day() == old @day()
  claim if old @is_night() { self == old self }

  if not @is_night() { @ticks += @ticks_left() }
}

test "a day is 24 seconds, and its night is 20" {
  var calendar = Calendar { ticks: 1 }
  expect not calendar.is_night() and calendar.seconds_left() == 24
  calendar.skip_to_dusk()
  expect calendar.seconds() == 24.0 and calendar.seconds_left() == 20
  calendar.ticks += night_ticks
  expect calendar.is_dawn() and calendar.day() == 2
}
