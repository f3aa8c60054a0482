// The tank that's on the page. Only this file changes it.
import widgets/dialog
import widgets/toasts
import ./describe
import ./fish { Fish, name_of }
import ./hearing
import ./layout { Piece }
import ./point { Point }
import ./tank { Refusal, Tank }
import ./voice { ticks_a_second }

const tick_ms = 1000.0 / F64(ticks_a_second)

// A hidden tab gets no frames, so a longer gap than this counts as only this long.
const longest_frame_ms = 250.0

pub var tank = Tank(seed: Random.below(1_000_000_000))

// The fish that the keeper is looking at.
pub var chosen_id: Int? = none
pub live chosen: Fish? = @tank.school.first_where(fish => @chosen_id == fish.id)

// The tank changes with every tick, and its layout seldom does. What follows this is redrawn less.
pub live furniture = @tank.layout
pub live jams = hearing.jams(@tank.school, @furniture)

task keep_time {
  var last_frame = await Window.next_frame(), owed_ms = 0.0
  loop {
    now = await Window.next_frame()
    owed_ms += min(now - last_frame, longest_frame_ms)
    last_frame = now

    // Rounding to the nearest tick keeps a 60 Hz screen at one tick for each frame.
    while owed_ms >= tick_ms / 2.0 {
      owed_ms -= tick_ms
      tick()
    }
  }
}

fn tick() {
  goal = copy @tank.goal
  @tank.tick()
  if @tank.goal != goal {
    toasts.show(describe.success(@tank), kind: :success, duration: 9s)
  }
}

pub fn serve_dinner() { @tank.serve_dinner() }
pub fn choose(id: Int?) { @chosen_id = id }
pub fn move(piece: Piece, place: Point) { @tank.move(piece, place) }

pub fn hang_shelter() {
  @tank.hang_shelter() catch refusal { explain(refusal) }
}

pub fn hang_feeder() {
  @tank.hang_feeder() catch refusal { explain(refusal) }
}

pub fn rehome(id: Int, shelter: Int) {
  @tank.rehome(id, shelter) catch refusal { explain(refusal) }
}

pub fn pair(first: Int, second: Int) {
  @tank.pair(first, second) catch refusal { explain(refusal) }
}

pub fn part(id: Int) { @tank.part(id) }

pub action ask_to_give_away(id: Size) {
  skip if running

  detail = "It goes to a friend's tank, and won't come back."
  if await dialog.confirm(
    "Give {name_of(id)} away?",
    detail,
    accept: "Give away",
    is_destructive: true,
  ) {
    @tank.give_away(id) catch refusal { explain(refusal) }
  }
}

fn explain(refusal: Refusal) { toasts.show(refusal.reason, kind: :warning) }
