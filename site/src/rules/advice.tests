import ./morning { Morning }

// Plays to the end, and looks at the game only once in so many ticks.
fn play_out(morning: Morning, every_ticks: Int, player: fn(Game) -> Input) -> Game {
  var game = Game(morning)
  while game.outcome() is none {
    input = player(game)
    for _ in 0..every_ticks { _ = game.advance(input) }
  }

  game
}

// An expert rides out each gust as steeply as it can, and drinks on the way between crests.
fn expert(game: Game) -> Input {
  match advise(game) {
    :run_home | :move_on => follow_advice(game)
    else => Input { ..follow_advice(game), lift: lift_for_wind(game) }
  }
}

// This player never ducks, and never leaves a crust until it breaks.
fn reckless(game: Game) -> Input {
  match advise(game) {
    :run_home | :climb => follow_advice(game)
    else => Input { lift: :raise }
  }
}

// This player hides from the wind at the burrow's door.
fn timid(game: Game) -> Input {
  if game.is_at_burrow() { Input { lift: :raise } } else { Input { walk: :forward } }
}

// This player holds a headstand in one place, until it's time to leave.
fn camper(game: Game, place: F64) -> Input {
  is_walking = game.beetle.x < place or advise(game) == :run_home
  if is_walking { Input { walk: :forward, lift: :lower } } else { Input { lift: :raise } }
}

test "the advice gets a slow player home without a stumble" (morning: Morning) {
  game = play_out(morning, 25, follow_advice)
  expect game.outcome() == :home and game.stumbles == 0
}

test "three stars can be won" (morning: Morning) {
  games =
    [1, 10].map(ticks => play_out(morning, ticks, follow_advice)) + [play_out(morning, 1, expert)]
  expect games.any(game => game.outcome() == :home and morning.stars(game.shell.drunk) == 3)
}

test "recklessness spills water, and drinks less than care does" (morning: Morning) {
  shell = play_out(morning, 10, reckless).shell
  expect shell.spilled > shell.caught / 6
  expect shell.drunk < play_out(morning, 10, follow_advice).shell.drunk
}

test "staying on one crest, or just past its crust, never earns a second star" (morning: Morning) {
  for crest in morning.ridge().crests {
    for place in [crest.center, crest.center + 130.0] {
      expect play_out(morning, 10, game => camper(game, place)).shell.drunk < morning.plenty
    }
  }
}

test "a sheltered hollow never gives enough to drink" (morning: Morning) {
  expect play_out(morning, 10, timid).outcome() == :sunstruck
}

const walk_flat = Input { walk: :forward, lift: :lower }

fn play_while(edit game: Game, input: Input, goes_on: fn(Game) -> Bool) {
  while game.outcome() is none and goes_on(game) { _ = game.advance(input) }
}

fn drink_while(edit game: Game, goes_on: fn(Game) -> Bool) {
  while game.outcome() is none and goes_on(game) {
    _ = game.advance(Input { lift: lift_for_wind(game) })
  }
}

// Walks flat to the burrow, and returns the stars that the water would earn there.
fn stars_at_home(edit game: Game) -> Int {
  play_while(edit game, walk_flat, now => not now.is_at_burrow())
  game.morning.stars(game.shell.drunk)
}

test "standing just past one crust earns one star at most" {
  (morning, walking_ticks, seconds_left) = each(
    (Morning.gale, 996, 12),
    (Morning.sea_wind, 456, 12),
    (Morning.thin_crust, 726, 16),
    (Morning.first_fog, 456, 8),
  )
  var game = Game(morning)
  play_while(edit game, walk_flat, now => now.tick < walking_ticks)
  drink_while(edit game, now => now.seconds_left() > seconds_left)
  expect stars_at_home(edit game) <= 1
}

test "drinking on a top and then just past its crust earns one star at most" (morning: Morning) {
  for i, crest in morning.ridge().crests {
    var game = Game(morning)
    play_while(edit game, walk_flat, now => now.beetle.x < crest.center)
    drink_while(edit game, now => now.ridge.crests[i].ticks_left() > 75)
    play_while(edit game, walk_flat, now => now.beetle.x < crest.center + 120.0)
    drink_while(edit game, now => not is_time_to_leave(now))
    expect stars_at_home(edit game) <= 1
  }
}
