// Playing a game by a script, without the page.
import random
import ../advice { lift_for_wind }
import ../beetle { Input, Lift, Walk }
import ../game { Game }
import ../morning { Morning }

// The advice allows for a player who takes 0.4 seconds to react, which is this many ticks.
pub const slow_reaction = 24

// A screen with 30 frames a second can show a line a tick after it's due.
pub const longest_delay = slow_reaction + 1

// The ticks from one look at the game to the next.
pub type Gap = Int where 1 <= it <= longest_delay

// The ticks from a line's showing to its being obeyed.
pub type Lateness = Int where 0 <= it <= longest_delay

// Plays to the end, and looks at the game only once in so many ticks.
pub fn play_out(morning: Morning, gap: Gap, player: fn(Game) -> Input) -> Game {
  var game = Game(morning)
  finish(edit game, gap, player)
  game
}

pub fn finish(edit game: Game, gap: Gap, player: fn(Game) -> Input) {
  while game.outcome() is none {
    input = player(game)
    for _ in 0..gap { _ = game.advance(input) }
  }
}

pub fn play_while(edit game: Game, input: Input, goes_on: fn(Game) -> Bool) {
  while game.outcome() is none and goes_on(game) { _ = game.advance(input) }
}

pub fn drink_while(edit game: Game, goes_on: fn(Game) -> Bool) {
  while game.outcome() is none and goes_on(game) {
    _ = game.advance(Input { lift: lift_for_wind(game) })
  }
}

// Drifts toward the burrow with no thought for the advice, and leaves the crests in any state.
pub fn wander(morning: Morning, seed: Int) -> Game {
  var game = Game(morning), rng = random.new(seed)
  last_tick = rng.below(morning.ticks())
  while game.tick < last_tick and game.outcome() is none {
    input = Input {
      walk: [Walk.forward, :forward, :forward, :forward, :stay, :back][rng.below(6)],
      lift: [Lift.lower, :lower, :raise][rng.below(3)],
    }

    until = min(game.tick + rng.below(400), last_tick)
    play_while(edit game, input, now => now.tick < until)
  }

  game
}
