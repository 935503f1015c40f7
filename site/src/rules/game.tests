import ./spot { mouth }

const walk = Input { walk: :forward }
const headstand = Input { lift: :raise }

fn play(edit game: Game, input: Input, seconds: F64) -> List<Event> {
  var events = List<Event>()
  for _ in 0..(60.0 * seconds).to_int_clamped() { events.append(game.advance(input)) }
  events
}

fn on_first_crest() -> Game {
  var game = Game(:first_fog)
  _ = play(edit game, walk, 2.25)
  game
}

test "a headstand catches far more than a crouch, and only it gets a drink" {
  var steep = on_first_crest(), flat = on_first_crest()
  on_the_way = flat.shell.caught
  _ = play(edit steep, headstand, 6.0)
  _ = play(edit flat, Input {}, 6.0)
  expect steep.shell.caught - on_the_way > 6 * (flat.shell.caught - on_the_way) > 0
  expect steep.shell.drunk > 0 and flat.shell.drunk == 0
}

test "a gust topples a headstand, and the events add up to the account" {
  var game = on_first_crest(), drunk = 0, spilled = 0, stumbles = 0
  for event in play(edit game, headstand, 9.0) {
    match event {
      :drank(amount) => drunk += amount
      :spilled(drop) => spilled += drop.amount
      :stumbled => stumbles += 1
      :crumbled(_) => panic("the crust broke early")
    }
  }

  expect stumbles == game.stumbles == 1
  expect drunk == game.shell.drunk and spilled == game.shell.spilled and spilled > 0
}

test "the crust gives way under a beetle that lingers, even in a crouch" {
  var game = on_first_crest()
  expect play(edit game, Input {}, 13.0).is_empty()
  expect play(edit game, Input {}, 1.0) is [:crumbled(_), :stumbled, ..]
}

test "a thirsty beetle can't go home, and the sun finds it at the door" {
  var game = Game(:first_fog)
  _ = play(edit game, walk, 59.0)
  expect game.is_at_burrow() and game.outcome() is none
  _ = play(edit game, walk, 5.0)
  expect game.outcome() == :sunstruck and game.tick == 3600
  expect game.shell.evaporated > 0
}

test "a beetle that has drunk enough still has to reach the burrow" {
  var game = on_first_crest()
  _ = play(edit game, headstand, 40.0)
  expect game.is_quenched() and game.outcome() is none

  var dawdler = copy game
  _ = play(edit game, flat_walk, 30.0)
  _ = play(edit dawdler, headstand, 30.0)
  expect game.outcome() == :home and dawdler.outcome() == :sunstruck
}

test "the thickest fog makes no more than the one unit that a tick can catch" {
  expect intercepted(60, 100) <= mist_per_unit
}

test "however it's played, nothing is spilled without a stumble" (
  morning: Morning,
  moves: [Input; 12],
) {
  var game = Game(morning)
  for input in moves { _ = play(edit game, input, 1.0) }
  expect game.stumbles > 0 or game.shell.spilled == 0
}

test "a flat walk over the whole ridge catches little, even in the thickest fog" (
  morning: Morning,
) {
  ridge = morning.ridge()
  var beetle = Beetle(), mist = 0
  while beetle.x < ridge.length() {
    beetle.advance(walk, ridge.length())
    mist += intercepted(beetle.tilt, to_percent(ridge.exposure(beetle.x).powi(2)))
  }

  expect mist.ceil_div(mist_per_unit) < passing_units
}

// Walks over a crust, drinks just past it, and then walks on flat.
fn plan_to_drink(seconds: Int) -> List<Input> {
  List.filled(185, walk) + List.filled(60 * seconds, headstand) + List.filled(600, flat_walk)
}

test "the play that's proved to earn one star at most does drink, and does reach the burrow" {
  for morning in Morning.all {
    for crest in 0..morning.ridge().crests.size {
      game = play_one_crest(:single(morning), crest, plan_to_drink(30))
        else panic("there's no such crest")
      expect game.is_at_burrow() and game.ridge.crests[crest].given > 100
    }
  }

  expect play_one_crest(:single(:first_fog), 1, plan_to_drink(40))?.outcome() == :home
}

test "the shell is steeper on the way down a crest than on the way up" {
  var game = Game(:first_fog)
  _ = play(edit game, walk, 1.25)
  expect game.shell.slope < -15
  _ = play(edit game, walk, 2.1)
  expect game.shell.slope > 15
}

test "the play that's proved to catch little elsewhere reaches the burrow in a season too" {
  game =
    Game.of(:in_season(Attempt { season: 42, morning: each(1..=7), reserve: 0, spare_tries: 3 }))
  for crest in 0..game.ridge.crests.size {
    played = play_one_crest(game.outing, crest, plan_to_drink(20)) else panic("there's no crest")
    expect played.is_at_burrow() and played.ridge.crests[crest].given > 50
  }
}

// Gives the beetle this much water from the crests, without any time passing. This and `carry_home`
// aren't in helpers/, since only game.stet's own tests may change a Game's fields.
pub fn give(edit game: Game, drunk: Int, on_shell: Int = 0) {
  for i in 0..drunk + on_shell {
    crest = game.ridge.crests.first_where(crest => crest.water_left() > 0) else panic("it's dry")
    expect game.ridge.give_water(crest.center)
    game.shell.collect(Spot { across: 0, along: if i < drunk { mouth } else { 500 } }, :bump)
    _ = game.shell.advance(0)
  }
}

// Puts the beetle at its burrow, without any time passing.
pub fn carry_home(edit game: Game) {
  while not game.is_at_burrow() { game.beetle.advance(walk, game.ridge.length()) }
}
