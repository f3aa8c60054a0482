// The list of house calls, and the button that opens it.
import icons { Icon }
import widgets/dialog
import ./calls { Call }
import ./game

pub view CallList() {
  var is_open = false

  <button class="opener" on.click={@is_open = true}>
    <Icon name={icons.stethoscope}/><span>"House calls"</span>
  </button>
  if @is_open {
    <dialog.Dialog class="calls" aria-label="Friends' tanks" on.close={@is_open = false}>
      <h2 tabindex="-1" autofocus>"Friends' tanks"</h2>
      <p class="muted">
        "Put each one right by ear, in as few changes as you can. Your own fish will wait."
      </p>
      <ol>
        for call in Call.all {
          <Entry call={call} on.start={
            @is_open = false
            game.go_to(call)
          }/>
        }
      </ol>
      <footer><button on.click={@is_open = false}>"Back to the tank"</button></footer>
    </dialog.Dialog>
  }
}

view Entry(call: Call, on.start) {
  <li>
    <span class="seal">{call.number()}</span>
    <div class="about">
      <h3>{call.title} <small>"{call.fish_count()} fish · Par {call.par}"</small></h3>
      <p class="muted">{calls.story(call)}</p>
    </div>
    <button class="small" aria-label="Start call {call.number()}" on.click={on.start()}>"Start"</button>
  </li>
}
