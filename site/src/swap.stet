// Asks which resident of a full shelter trades homes with the fish that was sent there.
import icons { Icon }
import widgets/dialog
import ./courtship { mate_of }
import ./fish { name_of }
import ./game
import ./layout { shelter_names }
import ./questions

pub view SwapDialog() {
  if questions.offer is some(offer) {
    question = "Who trades homes with {offer.mover.name()}?"
    <dialog.Dialog class="swap" aria-label={question} on.close={questions.cancel_swap()}>
      <h2 tabindex="-1" autofocus>{question}</h2>
      <p class="muted">
        "{shelter_names[offer.shelter]} is full. "
        "The fish that you choose moves to {shelter_names[offer.mover.home]}."
      </p>
      <div class="residents">
        for resident in offer.residents {
          <button
            aria-label="Swap with {resident.name()}"
            on.click={questions.swap_with(resident.id)}
          >
            {resident.name()}
            if not game.is_murky { <small>{resident.voice.range.label()}</small> }
            if mate_of(resident.id, game.tank.pairs) is some(mate) {
              <small class="mate"><Icon name={icons.heart}/>{name_of(mate)}</small>
            }
          </button>
        }
      </div>
      <footer><button on.click={questions.cancel_swap()}>"Cancel"</button></footer>
    </dialog.Dialog>
  }
}
