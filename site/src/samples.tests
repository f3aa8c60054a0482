// The saved tank in samples/, for any test that needs twenty fish.
import json
import ./tank { Tank }

// The first release saved this after 43 nights of play. The scripts in test/ listen to it too.
pub const full_save: Str = embed "samples/full_tank.json"

pub fn full_tank() -> Tank { json.decode<Tank>(full_save) }
