// A tank of electric fish, which its keeper tends by ear.
import icons { Icon }
import widgets/dialog
import widgets/toasts
import widgets/tooltips
import ./aquarium { Aquarium }
import ./briefing { Briefing, Murk, Thanks }
import ./call_list { CallList }
import ./card { Card }
import ./clock
import ./footing
import ./game
import ./gift { Gift }
import ./hand
import ./help { Help }
import ./progress { Progress, Spares }
import ./questions
import ./roster { Roster }
import ./saving
import ./scope { Scope }
import ./sound
import ./swap { SwapDialog }
import ./tank { Tank }

// Nothing that's pressed, dragged or typed can make time pass for the voices.
claim never uses Tank.tick except [clock.keep_time]

// A fish is given away only as a Gift, and only after a yes.
claim never uses Tank.give_away except [Gift.accept]
claim before Gift.accept(gift, _) { Gift.of returned gift and dialog.confirm returned true }

view Page() {
  <div
    class="page dark"
    class.held={hand.grip is not none}
    style.--page-height="{footing.page_height}px"
    style.--header-height="{footing.header_height}px"
    style.--strip-height="{footing.strip_height}px"
    style.--scroll="{footing.scroll}px"
    on.keydown.escape={hand.let_go()}
  >
    <header id={footing.header_id}>
      <hgroup>
        <h1>"The Humming Fish Tank"</h1>
        <p>"Every fish is one tone. A peaceful tank is a chord."</p>
      </hgroup>
      <Timetable/>
      <sound.SoundControls/>
      <CallList/>
      <Help/>
      if game.call is none {
        <button
          class="ghost icon"
          aria-label="New tank"
          data-tip="New tank"
          on.click={questions.ask_to_start_over()}
        >
          <Icon name={icons.rotate_ccw}/>
        </button>
      }
    </header>
    <main>
      <div class="tending">
        // The strip has to come first, since app.css holds the first row at its height.
        if game.call is some(call) {
          <Briefing id={footing.strip_id} call={call}/>
        } else {
          <Progress id={footing.strip_id}/>
        }
        <div class="stage">
          <Aquarium/>
          if game.call is some(call) { <Thanks call={call}/> } else { <Spares/> }
          <sound.Invitation/>
        </div>
        if saving.is_unreadable and game.call is none {
          <p class="alert warning unreadable" role="alert">
            "Your saved tank can't be read, and reloading may help. Any change that you make to this "
            "tank will replace it."
          </p>
        }
        <Card/>
      </div>
      <aside tabindex="-1">
        if game.is_murky { <Murk/> } else { <Scope/> }
        <Roster/>
      </aside>
    </main>
    <SwapDialog/>
    <dialog.ConfirmDialog/>
    <toasts.ToastList/>
    <tooltips.Tooltips/>
  </div>
}

view Timetable() {
  live is_night = game.tank.calendar.is_night()
  live day = game.tank.calendar.day()
  live seconds = game.tank.calendar.seconds_left()

  <p class="clock" role="timer">
    <Icon name={if @is_night { icons.moon } else { icons.sun }}/>
    if @is_night {
      "Night {@day} · dawn in {@seconds} s"
    } else {
      "Day {@day} · dinner in {@seconds} s"
    }
  </p>
  <button disabled={@is_night} on.click={game.serve_dinner()}>"Serve dinner"</button>
}
