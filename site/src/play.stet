// The game that's on the screen, and the loop that runs it.
import ./rules/advice { follow_advice }
import ./rules/game { Game }
import ./rules/morning { ticks_per_second }

const tick_ms = 1000.0 / F64(ticks_per_second)

// After a longer gap between frames the game slows down, so that it doesn't leap ahead unseen.
const longest_frame_ms = 250.0

pub var game = Game(:first_fog)

task keep_time {
  var last_frame = await Window.next_frame(), owed_ms = 0.0
  loop {
    now = await Window.next_frame()
    owed_ms += min(now - last_frame, longest_frame_ms)
    last_frame = now

    // Rounding to the nearest tick keeps a 60 Hz screen at one a frame, despite its jitter.
    while owed_ms > tick_ms / 2.0 {
      owed_ms -= tick_ms
      tick()
    }
  }
}

fn tick() {
  _ = @game.advance(follow_advice(@game))
  if @game.outcome() is not none { @game = Game(@game.morning) }
}
