// What the keeper is asked before a change is made. Another tab can overtake any of these while
// it's open, and each meets that in its own way.
//
// - A swap's `Offer` is about where two fish live, so it follows each save that's taken up, and a
//   fish that has moved is out of it even if it comes back. It doesn't look for a save that this
//   tab missed.
// - A `Gift` is about one fish of one tank, wherever that lives, so it's checked only at the
//   answer. It can't be undone, so the save is read again first.
// - Starting over isn't tied to a tank, and replaces whichever is there at the answer.
import widgets/dialog
import ./fish { name_of }
import ./game
import ./gift { Gift }
import ./offer { Offer }
import ./saving

// The swap that the keeper is being asked about. swap.stet draws it.
pub var offer: Offer? = none

// Sends a fish to a shelter. If that's full, this only asks who is to trade homes with it.
pub fn rehome_or_ask(id: Int, shelter: Int) {
  @offer = Offer.of(game.tank, id, shelter)
  if @offer is none { game.rehome(id, shelter) }
}

// This is called for every save that's taken up. A task might see only the last of several.
pub fn follow_tank() {
  if edit @offer is some(open) { open.follow(game.tank) }
}

pub fn swap_with(partner: Int) {
  answered = @offer.take() else return
  game.swap(answered, partner)
}

pub fn cancel_swap() { @offer = none }

pub action ask_to_give_away(id: Size) {
  skip if running

  gift = Gift.of(game.tank, id)
  question = "Give {name_of(id)} away?"
  detail = "It goes to a friend's tank, and won't come back."
  if await dialog.confirm(question, detail, accept: "Give away", is_destructive: true) {
    saving.read_again()
    game.give_away(gift)
  }
}

pub action ask_to_start_over() {
  skip if running

  detail = "Your fish and your goals will be lost."
  if await dialog.confirm("Start a new tank?", detail, accept: "Start over", is_destructive: true) {
    game.start_over()
  }
}
