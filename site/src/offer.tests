import ./tank { packed_tank }

fn offer_ada() -> Offer { Offer.of(packed_tank(), 0, 1) else panic("Reed is full") }

test "only a fish that's sent to another shelter, which is full, gets an offer" {
  expect offer_ada().residents.map(fish => fish.name()) == ["Cleo", "Dov", "Gus", "Hana"]
  expect Offer.of(packed_tank(), 0, 0) is none and Offer.of(packed_tank(), 8, 1) is none
  expect Offer.of(packed_tank(), 0, 2) is none and Offer.of(Tank(), 0, 1) is none
}

type Meanwhile = ada_goes | cleo_goes | ada_moves | cleo_moves | they_swap | new_tank

test "an answer changes nothing once either fish has moved or gone" {
  var tank = packed_tank()
  match each(Meanwhile.all) {
    :ada_goes => tank.give_away(0)
    :cleo_goes => tank.give_away(2)
    :ada_moves => tank.swap(0, 7)
    :cleo_moves => tank.swap(2, 5)
    :they_swap => tank.swap(0, 2)
    :new_tank => tank = packed_tank(seed: 1)
  }

  before = copy tank
  expect offer_ada().accept(2, edit tank) fails Refusal.has_moved
  expect tank == before
}

test "a fish that has moved and come back is still out of the offer" {
  var tank = packed_tank(), offer = offer_ada()
  for _ in 0..2 {
    tank.swap(2, 5)
    offer.follow(tank)
  }

  expect offer.accept(2, edit tank) fails Refusal.has_moved
  offer.accept(3, edit tank)
  expect tank.school.map(fish => fish.home) == [1, 0, 1, 0, 0, 0, 1, 1]
}
