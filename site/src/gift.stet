// The question of whether to give a fish away. Another tab can change the tank before it's
// answered.
import ./refusal { Refusal }
import ./tank { Tank }

// A new tank uses the same ids again, for other fish, so the seed says whose fish this is.
pub type Gift { id: Size, seed: Int }

pub fn Gift.of(tank: Tank, id: Size) -> Gift {
  claim result.id == id and result.seed == tank.seed

  Gift { id, seed: tank.seed }
}

pub fn Gift.accept(self, edit tank: Tank) {
  spec is_there = old tank.seed == @seed and any fish in old tank.school { fish.id == @id }
  claim succeeds == (is_there and old tank.school.size > 2)
  claim if fails { identical(tank, old tank) }
  claim if succeeds {
    every fish in tank.school { fish.id != @id }
  }

  // No fish goes but the very one that the keeper was asked about.
  claim every was in old tank.school {
    (old tank.seed == @seed and was.id == @id) or any fish in tank.school { fish.id == was.id }
  }

  if tank.seed != @seed { fail Refusal.tank_replaced }
  tank.give_away(@id)
}
