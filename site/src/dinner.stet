// The rule for dinner is about three seconds, where a claim on `Tank.tick` is about one tick. This
// proves it of the whole stretch. The page never calls it.
import ./tank { Tank }

const last_ticks = 3 * 60

// A fish eats just when it's at its feeder, unjammed, for all of the night's last three seconds.
pub fn eats_just_when_clear(take tank: Tank, at: Size) -> ProofOnly<Bool> {
  require at < tank.school.size
  require tank.calendar.is_night() and tank.calendar.ticks_left() == last_ticks

  claim result

  spec var was_always_clear = true
  for done in 0..last_ticks {
    invariant was_always_clear == (tank.school[at].clear_ticks >= done)
    invariant if done == last_ticks {
      tank.school[at].appetite == (if was_always_clear { :fed } else { :hungry })
    }

    spec was_always_clear = was_always_clear and tank.lets_feed(tank.school[at])
    tank.tick()
  }

  proof_only(
    tank.calendar.is_dawn()
      and tank.school[at].appetite == (if was_always_clear { :fed } else { :hungry })
  )
}
