// The strip above the tank, which says what to aim for and how the last night went.
import icons { Icon }
import ./describe
import ./game
import ./goals { Goal }

pub view Progress(...section) {
  live goal = game.tank.goal
  live last_night = game.tank.last_night

  <section class="progress" aria-label="Progress" ...>
    <div class="aim">
      if @goal is some(goal) {
        <p><b>{goal.title}</b> <span class="request">{goal.request()}</span></p>
        <p class="muted">{goals.advice(goal)}</p>
      } else {
        <p><b>"A perfect tank"</b> <span class="request">"You've met every goal."</span></p>
        <p class="muted">"Stay and listen, or see what other chords your fish can make."</p>
      }
    </div>
    <div class="record">
      <Pips goal={@goal}/>
      <p class="news muted" role="status">
        if @last_night is some(night) { {describe.night(night)} }
      </p>
    </div>
  </section>
}

view Pips(goal: Goal?) {
  live met = goal.map(current => Int(current)) else Goal.all.size

  <div class="pips" role="img" aria-label="{@met} of {Goal.all.size} goals met">
    for index in 0..Goal.all.size {
      <span class.met={index < @met} class.current={index == @met}></span>
    }
  </div>
}

// What has been earned waits at the bottom of the tank, until the keeper hangs it.
pub view Spares() {
  <div class="spares">
    if game.tank.spare_shelters() > 0 {
      <button class="primary small" on.click={game.hang_shelter()}>
        <Icon name={icons.plus}/>"Hang a shelter"
      </button>
    }
    if game.tank.spare_feeders() > 0 {
      <button class="primary small" on.click={game.hang_feeder()}>
        <Icon name={icons.plus}/>"Hang a feeder"
      </button>
    }
  </div>
}
