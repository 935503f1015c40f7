// What the page tells the player to do next, and a beetle that does just as it's told.
import ./beetle { Input, Lift, flat_pace, footing, intercepted, max_tilt }
import ./game { Game }
import ./morning { ticks_per_second }

// A gust is called this long before it's dangerous, which leaves time to read and to duck.
const warning_ticks = 50

// The run for home is called early enough to allow for a stumble and a slow start.
const spare_ticks = 4 * ticks_per_second

pub table Advice | text: Str                                        | is_urgent: Bool {
  get_up         | "A stumble! The beads are shaken off course."    | true
  run_home       | "The sun is close. Get low and run for the burrow!" | true
  hurry          | "The sun is close, and you’re still thirsty. Drink as you go!" | true
  thirsty        | "You’re too thirsty to go in. Go back up and drink!" | true
  duck           | "Gust! Keep your rear low until it passes."      | true
  move_on        | "The crust is giving way. Move on!"              | true
  climb          | "Walk right to the top of a crest, where the fog is thickest." | false
  rise           | "Raise your rear into the fog."                  | false
  hold           | "Hold it there. Heavy beads roll to your mouth." | false
  linger         | "That’s enough to live on. Head home, or stay for more stars." | false
}

pub fn advise(game: Game) -> Advice {
  if game.beetle.is_dazed() { return :get_up }
  if is_time_to_leave(game) {
    return if game.is_quenched() { :run_home } else { :hurry }
  }

  if game.is_at_burrow() and not game.is_quenched() { return :thirsty }
  crust = game.ridge.crust_at(game.beetle.x)
  if crust is some(crest) and crest.ticks_left() < 2 * ticks_per_second { return :move_on }
  if is_gust_near(game) { return :duck }
  if is_below_a_crest(game) { return :climb }
  if game.is_quenched() { return :linger }
  if game.beetle.tilt < 35 { :rise } else { :hold }
}

fn is_time_to_leave(game: Game) -> Bool {
  ticks_to_home = (game.ridge.length() - game.beetle.x) / flat_pace
  not game.is_at_burrow() and F64(game.ticks_left() - spare_ticks) < ticks_to_home
}

// Whether the wind is about to be well beyond what a full headstand can take.
fn is_gust_near(game: Game) -> Bool {
  intercepted(max_tilt, game.wind_ahead(warning_ticks)) > footing * 5 / 4
}

fn is_below_a_crest(game: Game) -> Bool {
  x = game.beetle.x
  if game.ridge.crust_at(x) is some(crest) { return x < crest.center - 40.0 }
  game.ridge.crests.any(crest => crest.center > x and not crest.is_broken())
}

// This plays the game behind the title screen.
pub fn follow_advice(game: Game) -> Input {
  match advise(game) {
    :run_home | :hurry | :move_on | :climb => Input { walk: :forward, lift: :lower }
    :get_up | :duck => Input { lift: :lower }
    :thirsty | :rise | :hold | :linger => Input { lift: lift_for_wind(game) }
  }
}

// Seeks the steepest stance that doesn't wobble.
fn lift_for_wind(game: Game) -> Lift {
  to_spare = footing - intercepted(game.beetle.tilt, game.wind())
  if to_spare < 0 { :lower } else if to_spare > 100 { :raise } else { :hold }
}
