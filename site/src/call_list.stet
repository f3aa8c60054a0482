// The list of house calls, and the button that opens it.
import icons { Icon }
import widgets/dialog
import ./calls { Call }
import ./game
import ./record_book

pub view CallList() {
  var is_open = false

  <button class="opener" on.click={@is_open = true}>
    <Icon name={icons.stethoscope}/><span>"House calls"</span>
  </button>
  if @is_open {
    <dialog.Dialog class="calls" aria-label="Friends' tanks" on.close={@is_open = false}>
      <h2 tabindex="-1" autofocus>"Friends' tanks"</h2>
      <p class="muted">
        "Put each one right by ear, in as few changes as you can. Your own fish will wait."
      </p>
      if record_book.is_unreadable {
        <p class="alert warning">
          "Your records can't be read, and reloading may help. Solving a call will replace them."
        </p>
      }
      <ol>
        for call in Call.all {
          <Entry
            call={call}
            on.start={
              @is_open = false
              game.go_to(call)
            }
          />
        }
      </ol>
      <footer><button on.click={@is_open = false}>"Back to the tank"</button></footer>
    </dialog.Dialog>
  }
}

view Entry(call: Call, on.start) {
  live best = record_book.records.best(call)
  live is_open = record_book.records.is_open(call)

  <li class.solved={@best is not none} class.locked={not @is_open}>
    <span class="seal">{call.number()}</span>
    <div class="about">
      <h3>"{call.title} " <small>"{call.fish_count()} fish · Par {call.par}"</small></h3>
      <p class="muted">{calls.story(call)}</p>
    </div>
    <p class="best" class.by-ear={@best?.is_by_ear == true}>
      if @best is some(score) {
        {score.label()}
      } else if @is_open {
        "Not solved yet"
      } else {
        "Opens after call {call.number() - 1}"
      }
    </p>
    <button
      class="small"
      class.primary={@is_open and @best is none}
      aria-label="Start call {call.number()}"
      disabled={not @is_open}
      on.click={on.start()}
    >
      "Start"
    </button>
  </li>
}
