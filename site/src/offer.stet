// The question of who trades homes with a fish that has been sent to a full shelter. Another tab
// can change the tank before it's answered.
import ./fish { Fish }
import ./refusal { Refusal }
import ./tank { Identity, Tank, berths }

// The fish are as they were when the question was asked.
pub type Offer {
  pub readonly mover: Fish,
  pub readonly shelter: Int,
  pub readonly residents: List<Fish>,
  asked_in: Identity,
  // The ids of the residents that the mover can still swap with.
  standing: List<Size>,
}
  claim @mover.home != @shelter

// It's none if the fish can simply be sent there, or can't be at all.
pub fn Offer.of(tank: Tank, id: Int, shelter: Int) -> Offer? {
  claim (result is not none)
    == (tank.school.count(fish => fish.home == shelter) == 4
      and any fish in tank.school { fish.id == id and fish.home != shelter })

  mover = try tank.fish(id)
  residents = tank.residents(shelter)
  if mover.home == shelter or residents.size < berths { return none }
  standing = residents.map(fish => fish.id)
  Offer { mover, shelter, residents, asked_in: tank.identity(), standing }
}

// A fish that has moved is out of the offer for good, even if it comes back.
pub fn Offer.follow(edit self, tank: Tank) {
  claim every id in @standing { (old @standing).has(id) and lives_in(id, @shelter, tank) }

  if tank.identity() != @asked_in or not lives_in(@mover.id, @mover.home, tank) {
    @standing.clear()
  }

  @standing.retain(id => lives_in(id, @shelter, tank))
}

fn lives_in(id: Int, shelter: Int, tank: Tank) -> Bool {
  tank.school.any(fish => fish.id == id and fish.home == shelter)
}

pub fn Offer.accept(self, partner: Int, edit tank: Tank) {
  claim if fails { fails :has_moved and identical(tank, old tank) }

  // No fish is sent anywhere but where the keeper was told.
  claim if succeeds {
    (old tank).identity() == @asked_in
      and (any fish in old tank.school { fish.id == @mover.id and fish.home == @mover.home })
      and any fish in old tank.school { fish.id == partner and fish.home == @shelter }
  }

  var now = copy self
  now.follow(tank)
  if not now.standing.any(id => id == partner) { fail Refusal.has_moved }
  tank.swap(@mover.id, partner)
}
