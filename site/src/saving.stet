// The save of the keeper's own tank, which all tabs share, and the rule for when it's written.
import storage
import ./game
import ./rounds { Rounds }
import ./tank { Tank }

// When another tab saves the tank, this one takes that up, so that neither undoes the other's work.
live slot = storage.slot<Tank?>("tank", none, on.outside_change: take_up())

// This is none if there's no save, or it can't be read.
pub live saved_tank = @slot.value
pub live is_unreadable = @slot.is_unreadable

// What has just happened: a tick, or something that the keeper did when home was as `before`.
pub type Occasion = tick | tending(before: Tank)

pub fn is_due(rounds: Rounds, occasion: Occasion) -> Bool {
  // On a call, even saving home as it stands could undo another tab's work.
  if rounds.visit is not none { return false }

  // A save that can't be read may be a later release's, so only the keeper's change replaces it.
  match occasion {
    :tick => rounds.home.calendar.is_dawn() and not @is_unreadable
    :tending(before) => rounds.home != before
  }
}

// This takes the slot's own type, since turning a `Tank` into that here would copy it.
pub fn save(home: Tank?) { @slot.set(home) }

// Takes up any save that this tab missed, as it can while it sleeps.
pub fn read_again() { @slot.read_again() }

fn take_up() { game.take_up(@slot.value else return) }
