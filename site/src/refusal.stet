// Why something that the keeper tried can't be done.
pub table Refusal | reason: Str {
  no_such_fish    | "That fish has left the tank."
  tank_replaced   | "That fish has gone, since another tab has started a new tank."
  shelter_is_full | "That shelter is full."
  has_moved       | "One of those fish has moved or gone, so they didn't swap."
  living_together | "Those two fish already share a shelter."
  living_apart    | "A pair has to be two fish that share a shelter."
  too_young       | "A fry can't court until it has had a dinner."
  last_two        | "The tank needs its last two fish."
  not_at_home     | "That can't be done on a call."
  none_to_hang    | "There are none left to hang."
  no_water        | "There's no gap for it. Move the others closer together first."
}
