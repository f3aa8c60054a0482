// Turns the browser's frames into the tank's ticks.
import ./game
import ./voice { ticks_a_second }

const tick_ms = 1000.0 / F64(ticks_a_second)

// A hidden tab gets no frames, so a longer gap than this counts as only this long.
const longest_frame_ms = 250.0

task keep_time {
  var last_frame = await Window.next_frame(), owed_ms = 0.0
  loop {
    now = await Window.next_frame()
    owed_ms += min(now - last_frame, longest_frame_ms)
    last_frame = now

    // Rounding to the nearest tick keeps a 60 Hz screen at one tick for each frame.
    while owed_ms >= tick_ms / 2.0 {
      owed_ms -= tick_ms
      game.tick()
    }
  }
}
