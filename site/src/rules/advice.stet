// What the page tells the player to do next, and a beetle that plays by it.
import ./beetle { Input, Lift, Tilt, Walk, flat_walk, footing, intercepted, max_tilt }
import ./game { Game }
import ./route { is_on_dry_crest, is_time_to_leave, must_step_off, way_to_drink }
import ./weather { Percent }

part advice_claims

// A gust is called this long before it's dangerous, which leaves time to read and to duck.
const warning_ticks = 50

// A gust has to add more than this to the breeze. A stiff breeze keeps a beetle lower anyway, and
// ducking each gust from its very edge would leave too little time to drink.
const gust_margin = 35

// In more wind than this, a flat beetle would have to let go almost as soon as it began to rise.
const wind_to_rise = 65

// A stance is good enough to hold if it's within this many degrees of the steepest steady one.
const leeway = 5

// The rear goes up this many more degrees while a slow screen takes a tick to show a line,
// and a late player takes 0.4 seconds to let go. Any more, and a quick one can lose Gale.
const overshoot = 25

pub table Advice | text: Str                                         | is_urgent: Bool {
  get_up         | "A stumble! The beads are shaken off course."     | true
  run_home       | "The sun is close. Get low and run for the burrow!" | true
  hurry          | "The sun is close, and you’re still thirsty. Drink as you go!" | true
  thirsty        | "You’re too thirsty to go in. Get low and walk left, back up to a crest!" | true
  shut_out       | "You’re too thirsty to go in. Drink what you can here!" | true
  fog_gone       | "The fog here is gone. Only the beads on your shell are left to drink. You can pause and start over." | true
  all_gone       | "The fog here is gone. Only the beads on your shell are left to drink." | true
  duck           | "Gust! Keep your rear low until it passes."       | true
  move_on        | "The crust is giving way. Get low and walk right!" | true
  dry_go_on      | "This crest has run dry. Get low and walk right!" | true
  dry_go_back    | "This crest has run dry. Get low and walk left, back to a damp one!" | true
  climb          | "Get low and walk right to the top of a crest, where the fog is thickest." | false
  go_back        | "Get low and walk left, back up to a crest, where the fog is thickest." | false
  rise           | "Raise your rear into the fog."                   | false
  let_go         | "Let go now. That’s steep enough for this wind."  | false
  ease           | "Too steep for this wind. Lower your rear a little." | true
  hold           | "Hold it there. Heavy beads roll to your mouth."  | false
  linger         | "That’s enough to live on. Head home, or stay for more stars." | false
  stock_up       | "That’s enough for today. Head home, or stay to fill the reserve." | false
  stocked        | "That fills the reserve, and any more will overflow. Head home when you like." | false
}

// Only one line can show, so they're tried from the most pressing to the least.
pub fn advise(game: Game) -> Advice {
  claim if result == :hold { not could_go_steeper(game) }
  claim if result == :rise and not game.beetle.is_rising { has_room_to_rise(game) }
  claim if result == :let_go { not has_room_to_rise(game) }
  claim if keeps_rear_up(result) { is_steady_at(game.beetle.tilt, game) }
  claim if has_run_dry(game) { suits_a_dry_crest(result) }
  claim if result is :fog_gone | :all_gone {
    has_run_dry(game) and game.is_at_burrow() and not game.is_quenched()
  }

  claim suits_the_outing(result, game)

  // A dazed beetle can't obey any other line.
  if game.beetle.is_dazed() { return :get_up }

  // The sun loses the morning, where a fall only costs some time and water.
  if is_time_to_leave(game) {
    return if game.is_quenched() { :run_home } else { :hurry }
  }

  // A player who's kept out of the burrow has to be told why.
  way = way_to_drink(game)
  if game.is_at_burrow() and not game.is_quenched() { return advise_at_burrow(game, way) }

  // A crust comes before the wind, since ducking doesn't save a beetle from it. One that's being
  // sent left isn't turned around.
  if way != :back and is_crust_going(game) { return :move_on }

  // On the way to a crest, there's no time to wait out a wind that can't hurt.
  is_windy = is_gust_near(game) or is_too_windy_to_rise(game)
  if is_windy and (way == :stay or not is_low(game)) { return :duck }

  // A stance only matters once the beetle is in the right place.
  advise_walk(way, is_on_dry_crest(game)) else advise_stance(game)
}

fn advise_at_burrow(game: Game, way: Walk) -> Advice {
  if way == :back { return :thirsty }
  if not is_on_dry_crest(game) { return :shut_out }
  if game.attempt()?.spare_tries == 0 { :all_gone } else { :fog_gone }
}

table advise_walk(way: Walk, is_dry: Bool) -> Advice? {
  :back    | true  => :dry_go_back
  :back    | false => :go_back
  _        | true  => :dry_go_on
  :forward | false => :climb
  :stay    | false => none
}

// A beetle that has drunk enough is still warned of a wobble, but isn't coached any higher.
fn advise_stance(game: Game) -> Advice {
  steepest = steepest_steady(game.wind())
  if game.beetle.tilt > steepest { return :ease }
  if game.is_quenched() { return advise_quenched(game) }
  if game.beetle.tilt >= steepest - leeway { return :hold }
  if is_time_to_let_go(game, steepest) { :let_go } else { :rise }
}

fn advise_quenched(game: Game) -> Advice {
  if game.outing is :single(_) { return :linger }
  if game.shell.drunk < game.goal() { :stock_up } else { :stocked }
}

// Whether a late player who was still told to rise would end up too steep.
fn is_time_to_let_go(game: Game, steepest: Int) -> Bool {
  if steepest == max_tilt or game.beetle.tilt < steepest - overshoot { return false }

  // If a warning is about to end the rise anyway, a line before it would only flash by.
  ticks_to_hold = steepest - leeway - game.beetle.tilt
  is_warning_due = is_gust_near(game, ticks_to_hold) or is_crust_going(game, ticks_to_hold)
  not (game.beetle.is_rising and is_warning_due)
}

fn steepest_steady(wind: Percent) -> Int {
  if wind == 0 { max_tilt } else { min(footing / wind - 10, max_tilt) }
}

fn is_gust_near(game: Game, after_ticks: Int = 0) -> Bool {
  game.wind_ahead(warning_ticks + after_ticks) > game.breeze() + gust_margin
}

fn is_too_windy_to_rise(game: Game) -> Bool { game.wind() > wind_to_rise }

fn is_crust_going(game: Game, after_ticks: Int = 0) -> Bool {
  game.ridge.crests.any(crest => must_step_off(crest, game.beetle.x, after_ticks))
}

// Whether this stance can take any wind at all.
fn is_low(game: Game) -> Bool { intercepted(game.beetle.tilt, 100) <= footing }

// This plays the game behind the title screen.
pub fn follow_advice(game: Game) -> Input {
  match advise(game) {
    :run_home | :hurry | :move_on | :dry_go_on | :climb => flat_walk
    :thirsty | :dry_go_back | :go_back => Input { walk: :back, lift: :lower }
    :get_up | :duck => Input { lift: :lower }
    :shut_out | :fog_gone | :all_gone => Input { lift: lift_for_wind(game) }
    :rise | :let_go | :ease | :hold | :linger | :stock_up | :stocked => Input {
      lift: lift_for_wind(game),
    }
  }
}

// Seeks the steepest stance that doesn't wobble.
pub fn lift_for_wind(game: Game) -> Lift {
  to_spare = footing - intercepted(game.beetle.tilt, game.wind())
  if to_spare < 0 { :lower } else if to_spare > 100 { :raise } else { :hold }
}
