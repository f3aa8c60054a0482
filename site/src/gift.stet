// The question of whether to give a fish away. Another tab can change the tank before it's
// answered.
import ./refusal { Refusal }
import ./tank { Identity, Tank }

pub type Gift { id: Size, asked_in: Identity }

pub fn Gift.of(tank: Tank, id: Size) -> Gift {
  claim result.id == id and result.asked_in == tank.identity()

  Gift { id, asked_in: tank.identity() }
}

pub fn Gift.accept(self, edit tank: Tank) {
  spec is_same_tank = (old tank).identity() == @asked_in
  spec is_there = is_same_tank and any fish in old tank.school { fish.id == @id }
  claim succeeds == (is_there and old tank.school.size > 2)
  claim if fails { identical(tank, old tank) }
  claim if succeeds {
    every fish in tank.school { fish.id != @id }
  }

  // No fish goes but the very one that the keeper was asked about.
  claim every was in old tank.school {
    (is_same_tank and was.id == @id) or any fish in tank.school { fish.id == was.id }
  }

  if tank.identity() != @asked_in { fail Refusal.tank_replaced }
  tank.give_away(@id)
}
