// Where the beetle should go for its next drink, and when it has to leave for home.
import ./beetle { Walk, flat_pace }
import ./game { Game }
import ./morning { ticks_per_second }
import ./ridge { Crest, crust_reach, dregs }

// The run for home is called early enough to allow for a stumble and a slow start, and earlier
// still for each crust on the way that may not hold.
const spare_ticks = 4 * ticks_per_second
const stumble_ticks = 110

// It takes more water and time to be sent to a crest than to be kept there or on the way. Getting
// there uses up some of each, and that mustn't change the advice.
const water_to_go = 2 * dregs
const water_to_stay = dregs / 2
const visit_to_go = 3 * ticks_per_second
const visit_to_keep_going = ticks_per_second

// What a beetle may need a crust for, and the ticks that the crust must have left for that.
table Need      | ticks: Int {
  // To read the line, get low and gather speed. The walk to the edge comes on top of this.
  stepping_off  | ticks_per_second
  crossing      | 2 * ticks_per_second
  // This is more than stepping off takes, so a beetle that's sent to a top isn't sent straight on.
  going_on_to   | 7 * ticks_per_second / 2
  // With less, a beetle that came back to a top would be sent off it before it drank.
  going_back_to | 7 * ticks_per_second
}

// A crust that has already broken can't fell anyone, so it isn't weak.
fn is_too_weak(crest: Crest, need: Need, more_ticks: Int = 0) -> Bool {
  not crest.is_broken() and crest.ticks_left() < need.ticks + more_ticks
}

// Whether it's time for a beetle at x to leave this crust, or will be after so many more ticks.
pub fn must_step_off(crest: Crest, x: F64, after_ticks: Int = 0) -> Bool {
  if not crest.bears(x) { return false }
  ticks_to_edge = ((crest.center + crust_reach - x) / flat_pace).ceil().to_int_clamped()
  is_too_weak(crest, :stepping_off, more_ticks: after_ticks + ticks_to_edge)
}

// The stretch of a crest to stand on, measured from its center. A beetle that's walking left goes
// on to `aim`, which leaves a slow player room to stop short of a crust that won't hold.
table Stretch     | from: F64 | aim: F64 | to: F64 {
  top             | -40.0     | 60.0     | 120.0
  rubble          | -40.0     | 60.0     | 120.0
  just_past_crust | 120.0     | 150.0    | 220.0
  well_past_crust | 120.0     | 200.0    | 220.0
}

data Perch { center: F64, stretch: Stretch }

fn Perch.is_behind(self, x: F64) -> Bool { x - @center > @stretch.to }

pub fn is_on_dry_crest(game: Game) -> Bool {
  game.ridge.crests.any(crest => crest.spans(game.beetle.x) and crest.water_left() < water_to_stay)
}

pub fn is_time_to_leave(game: Game) -> Bool {
  not game.is_at_burrow() and ticks_to_linger(game, game.beetle.x) < 0.0
}

// How long a beetle at this place could wait before it ran for home.
fn ticks_to_linger(game: Game, x: F64) -> F64 {
  stumbles = game.ridge.crests.count(
    crest => crest.center - crust_reach > x and is_too_weak(crest, :crossing)
  )
  ticks_to_home = (game.ridge.length() - x) / flat_pace
  F64(game.ticks_left() - spare_ticks - stumbles * stumble_ticks) - ticks_to_home
}

// This is `stay` if the beetle is in the right place, or has nowhere to go.
pub fn way_to_drink(game: Game) -> Walk {
  perch = choose_perch(game) else return :stay
  offset = game.beetle.x - perch.center
  limit = if is_walking_back(game) { perch.stretch.aim } else { perch.stretch.to }
  if offset < perch.stretch.from { :forward } else if offset > limit { :back } else { :stay }
}

fn choose_perch(game: Game) -> Perch? {
  x = game.beetle.x
  var perches = game.ridge.crests.filter_map(crest => perch_on(crest, x))
  next_top = perches.first_where(perch => perch.stretch == :top and not perch.is_behind(x))
  if next_top is not none { return next_top }

  // A broken crest gets too little fog to settle for while there's a whole one to go back to.
  if perches.any(perch => perch.stretch is :top | :just_past_crust and can_go_back(game, perch)) {
    perches.retain(perch => perch.stretch != :rubble)
  }

  next = perches.first_where(perch => not perch.is_behind(x))
  if next is not none { next } else { perches.last_where(perch => can_go_back(game, perch)) }
}

// Where a beetle that's now at x should stand on this crest, unless it's too dry to be worth it.
fn perch_on(crest: Crest, x: F64) -> Perch? {
  water = if crest.spans(x) { water_to_stay } else { water_to_go }
  if crest.water_left() < water { return none }
  Perch { center: crest.center, stretch: stretch_on(crest, x) }
}

fn stretch_on(crest: Crest, x: F64) -> Stretch {
  if crest.is_broken() { return :rubble }
  if crest.bears(x) {
    return if must_step_off(crest, x) { :well_past_crust } else { :top }
  }

  // A crust that's ahead and won't last the crossing is as good as broken.
  is_ahead = x < crest.center
  if is_too_weak(crest, :crossing) {
    return if is_ahead { :rubble } else { :well_past_crust }
  }

  need = if is_ahead { Need.going_on_to } else { :going_back_to }
  if is_too_weak(crest, need) { :just_past_crust } else { :top }
}

// Only a thirsty beetle is sent back, and only if it has time to drink there and come home.
fn can_go_back(game: Game, perch: Perch) -> Bool {
  place = perch.center + perch.stretch.aim
  visit = if is_walking_back(game) { visit_to_keep_going } else { visit_to_go }
  ticks_there = (game.beetle.x - place) / flat_pace
  not game.is_quenched() and ticks_to_linger(game, place) >= ticks_there + F64(visit)
}

// A beetle that has stopped still has a trace of its last pace.
fn is_walking_back(game: Game) -> Bool { game.beetle.pace < -0.5 }
