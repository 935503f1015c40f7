// What each way of playing can earn.
import random
import ./advice { advise, follow_advice, lift_for_wind }
import ./beetle { Input, flat_pace, flat_walk }
import ./game { Game }
import ./helpers/players { drink_while, play_out, play_while }
import ./morning { Morning }
import ./route { is_time_to_leave }

// An expert rides out each gust as steeply as it can, and drinks on the way between crests.
fn expert(game: Game) -> Input {
  match advise(game) {
    :run_home | :move_on => follow_advice(game)
    else => Input { ..follow_advice(game), lift: lift_for_wind(game) }
  }
}

test "three stars can be won" (morning: Morning) {
  games =
    [1, 10].map(ticks => play_out(morning, ticks, follow_advice)) + [play_out(morning, 1, expert)]
  expect games.any(game => game.outcome() == :home and morning.stars(game.shell.drunk) == 3)
}

// This player never ducks, and never leaves a crust until it breaks.
fn reckless(game: Game) -> Input {
  match advise(game) {
    :run_home | :climb => follow_advice(game)
    else => Input { lift: :raise }
  }
}

test "recklessness spills water, and drinks less than care does" (morning: Morning) {
  shell = play_out(morning, 10, reckless).shell
  expect shell.spilled > shell.caught / 6
  expect shell.drunk < play_out(morning, 10, follow_advice).shell.drunk
}

// This player hides from the wind at the burrow's door.
fn timid(game: Game) -> Input {
  if game.is_at_burrow() { Input { lift: :raise } } else { Input { walk: :forward } }
}

test "a sheltered hollow never gives enough to drink" (morning: Morning) {
  expect play_out(morning, 10, timid).outcome() == :sunstruck
}

// This player holds a headstand in one place, until it's time to leave.
fn camper(game: Game, place: F64) -> Input {
  is_walking = game.beetle.x < place or advise(game) == :run_home
  if is_walking { flat_walk } else { Input { lift: :raise } }
}

test "staying on one crest, or just past its crust, never earns a second star" (morning: Morning) {
  for crest in morning.ridge().crests {
    for place in [crest.center, crest.center + 130.0] {
      expect play_out(morning, 10, game => camper(game, place)).shell.drunk < morning.plenty
    }
  }
}

// Walks flat to the burrow, and returns the stars that the water would earn there.
fn stars_at_home(edit game: Game) -> Int {
  play_while(edit game, flat_walk, now => not now.is_at_burrow())
  game.stars()
}

test "standing just past one crust earns one star at most" {
  (morning, walking_ticks, seconds_left) = each(
    (Morning.gale, 996, 12),
    (Morning.sea_wind, 456, 12),
    (Morning.thin_crust, 726, 16),
    (Morning.first_fog, 456, 8),
  )
  var game = Game(morning)
  play_while(edit game, flat_walk, now => now.tick < walking_ticks)
  drink_while(edit game, now => now.seconds_left() > seconds_left)
  expect stars_at_home(edit game) <= 1
}

test "drinking on a top and then just past its crust earns one star at most" (morning: Morning) {
  for i, crest in morning.ridge().crests {
    var game = Game(morning)
    play_while(edit game, flat_walk, now => now.beetle.x < crest.center)
    drink_while(edit game, now => now.ridge.crests[i].ticks_left() > 75)
    play_while(edit game, flat_walk, now => now.beetle.x < crest.center + 120.0)
    drink_while(edit game, now => not is_time_to_leave(now))
    expect stars_at_home(edit game) <= 1
  }
}

// For so many ticks the beetle makes for a place, which is measured from the hollow before its
// crest. It lets its wobble build up to this percentage before it ducks.
data Shuffle { place: Int, ticks: Int, daring: Int }

// Walks flat to a crest, repeats the shuffles on it until it has to leave, and walks flat home.
fn stars_for_staying(morning: Morning, crest: Int, shuffles: [Shuffle]) -> Int {
  hollow = 760.0 * F64(crest)
  var game = Game(morning), turn = 0
  play_while(edit game, flat_walk, now => now.beetle.x < hollow + F64(shuffles[0].place))
  while can_stay(game) {
    shuffle = shuffles[turn % shuffles.size]
    place = hollow + F64(shuffle.place)
    for _ in 0..shuffle.ticks {
      if can_stay(game) { _ = game.advance(shuffle_to(game, place, shuffle.daring)) }
    }

    turn += 1
  }

  stars_at_home(edit game)
}

fn can_stay(game: Game) -> Bool {
  ticks_to_home = (game.ridge.length() - game.beetle.x) / flat_pace
  game.outcome() is none and F64(game.ticks_left()) > ticks_to_home + 30.0
}

fn shuffle_to(game: Game, place: F64, daring: Int) -> Input {
  gap = place - game.beetle.x
  is_daring = 100.0 * game.beetle.unsteadiness() < F64(daring)
  Input {
    walk: if gap > 10.0 { :forward } else if gap < -10.0 { :back } else { :stay },
    lift: if is_daring { :raise } else { lift_for_wind(game) },
  }
}

test "standing anywhere on any crest earns one star at most" (morning: Morning) {
  set_time_limit(120s)
  for crest in 0..morning.ridge().crests.size {
    for place in 30..760 by 60 {
      for daring in [0, 50] {
        expect stars_for_staying(morning, crest, [Shuffle { place, ticks: 60, daring }]) <= 1
      }
    }
  }
}

test "shuffling about on any crest earns one star at most" (morning: Morning, seed: Int) {
  set_time_limit(120s)
  var rng = random.new(seed)
  shuffles = List.filled_by(3, _ => Shuffle {
    place: rng.between(10, 750),
    ticks: rng.between(30, 2400),
    daring: rng.below(90),
  })

  for crest in 0..morning.ridge().crests.size {
    expect stars_for_staying(morning, crest, shuffles) <= 1
  }
}
