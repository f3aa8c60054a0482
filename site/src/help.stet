import icons { Icon }
import widgets/dialog

pub view Help() {
  var is_open = false

  <button
    class="ghost icon"
    aria-label="How it works"
    data-tip="How it works"
    on.click={@is_open = true}
  >
    <Icon name={icons.circle_question_mark}/>
  </button>
  if @is_open {
    <dialog.Dialog class="guide" aria-label="Keeping humming fish" on.close={@is_open = false}>
      <Guide/>
      <footer>
        <button class="primary" on.click={@is_open = false}>"Back to the tank"</button>
      </footer>
    </dialog.Dialog>
  }
}

view Guide() {
  <h2 tabindex="-1" autofocus>"Keeping humming fish"</h2>
  <p>
    "Glass knifefish feel their way with a steady electric hum. A neighbor on nearly the same pitch "
    "blurs that sense, so they slide apart. You hear one pure tone for each fish, and nothing else."
  </p>
  <dl>
    <dt>"Ranges"</dt>
    <dd>
      "A fish is born with two or three notes, and never leaves that range. Its color shows its pitch."
    </dd>
    <dt>"Throbbing"</dt>
    <dd>
      "Two close fish on one note jam each other, and lean apart. Tones 6 Hz apart throb six times "
      "a second. If either has a clear note, it soon slides there."
    </dd>
    <dt>"Dinner"</dt>
    <dd>
      "At night, fish go to the feeder that's nearest to their shelter. A fish eats if it's there, "
      "unjammed, for the last three seconds before dawn. A hungry one only tries again."
    </dd>
    <dt>"Shelters"</dt>
    <dd>
      "Each holds four fish, and a fifth has to swap with one of them. No signal can jam through "
      "its wall, so it also makes a screen. "
      "Drag shelters and feeders, or tab to one and use the arrow keys."
    </dd>
    <dt>"Pairs"</dt>
    <dd>
      "Courting roommates chirp by day, and have a fry if both eat. Its range starts within a note "
      "of one parent's, and is as wide as the other's."
    </dd>
    <dt>"Listening"</dt>
    <dd>
      "To find a throb, press on open water and move about, or choose a fish and Listen close. "
      "To hear who is high or low, Single out one fish's hum, and choose others to compare. "
      "Headphones help with the low notes."
    </dd>
    <dt>"House calls"</dt>
    <dd>
      "A friend's water is murky, so listen for what's wrong. Moving a fish, a swap and moving a "
      "piece are one change each. The call is solved at the first dawn when all have eaten."
    </dd>
  </dl>
}
