import ./advice { Advice, advise, follow_advice }
import ./beetle { Input, flat_walk }
import ./helpers/players { Gap, drink_while, finish, longest_delay, play_while, wander }
import ./helpers/reader { reader }
import ./morning { Morning }

fn says_left(game: Game) -> Bool {
  reader(game).walk == :back and follow_advice(game).walk == :back
}

test "a step back from the burrow on First fog doesn't change the advice, and following it wins" {
  var game = Game(:first_fog)
  play_while(edit game, flat_walk, now => now.tick < 900)
  play_while(edit game, Input { walk: :back }, now => now.tick < 915)
  expect says_left(game)
  finish(edit game, each(1, 10, longest_delay), follow_advice)
  expect game.outcome() == :home
}

test "following the advice from the burrow wins Sea wind with 51 seconds left" {
  var game = Game(:sea_wind)
  play_while(edit game, flat_walk, now => now.tick < 1140)
  expect game.is_at_burrow() and game.seconds_left() == 51
  finish(edit game, each(1, 10, longest_delay), follow_advice)
  expect game.outcome() == :home
}

test "hurrying to the burrow and then following the advice wins the first two mornings" (
  ticks_at_door: u8,
  gap: Gap,
) {
  for morning in [Morning.first_fog, :sea_wind] {
    var game = Game(morning)
    play_while(edit game, flat_walk, now => not now.is_at_burrow())
    for _ in 0..Int(ticks_at_door) { _ = game.advance(flat_walk) }
    var read_game = copy game
    finish(edit game, gap, follow_advice)
    finish(edit read_game, gap, reader)
    expect game.outcome() == :home and read_game.outcome() == :home
  }
}

// Whether the beetle is thirsty and down past the last crest, with a good one behind it. The time
// allows 8 seconds to drink and to spare, and 2 for a stumble on each crust in between.
fn ought_to_go_back(game: Game) -> Bool {
  (x, home) = (game.beetle.x, game.ridge.length())
  not game.is_quenched() and x > home - 150.0 and game.ridge.crests.any(crest => {
    seconds = 8 + 2 * game.ridge.crests.count(other => other.center > crest.center)
    walk = (x - crest.center) + (home - crest.center)
    crest.ticks_left() > 200
      and crest.water_left() > 100
      and F64(game.ticks_left() - 60 * seconds) > walk / flat_pace
  })
}

// Whether the beetle is on a top, or on the high ground just past its crust.
fn is_up(game: Game) -> Bool {
  game.ridge.crests.any(crest => -120.0 < game.beetle.x - crest.center <= 220.0)
}

test "a thirsty beetle past the last crest is told to walk left until it's up on one" (seed: Int) {
  set_time_limit(120s)
  for morning in Morning.all {
    var game = wander(morning, seed)
    play_while(edit game, flat_walk, now => now.beetle.x < now.ridge.length() - 100.0)
    if not ought_to_go_back(game) { continue }
    while says_left(game) or advise(game) is :get_up | :duck {
      _ = game.advance(follow_advice(game))
      expect game.outcome() is none
    }

    expect is_up(game) and advise(game) is :rise | :let_go | :hold | :linger
  }
}

test "once it's been sent left and right, a beetle drinks before it's sent left again" (
  seed: Int,
  gap: Gap,
) {
  set_time_limit(120s)
  for morning in Morning.all {
    var game = wander(morning, seed), walks = List<Walk>()
    while game.outcome() is none {
      input = follow_advice(game)
      if input.walk != :stay and walks.last() != input.walk { walks.push(input.walk) }
      expect walks.count(walk => walk == :back) <= 1
      for _ in 0..gap {
        if game.advance(input).any(event => event is :drank(_)) { walks.clear() }
      }
    }
  }
}

test "a beetle that's sent back isn't led onto a crust too thin to drink on" {
  var game = Game(each(Morning.thin_crust, Morning.gale))
  play_while(edit game, flat_walk, now => not now.is_at_burrow())
  while game.shell.drunk == 0 {
    expect follow_advice(game).walk != :forward and game.outcome() is none
    _ = game.advance(follow_advice(game))
  }
}

test "a thirsty beetle is led over a broken crest to a whole one" {
  var game = Game(:first_fog)
  play_while(edit game, flat_walk, now => now.beetle.x < 1900.0)
  play_while(edit game, Input {}, now => now.stumbles == 0)
  play_while(edit game, flat_walk, now => now.beetle.is_dazed())
  play_while(edit game, Input { walk: :back }, now => says_left(now))
  expect game.ridge.crust_at(game.beetle.x)?.center == 1140.0
}

test "a thirsty beetle isn't led on over a worn crust when there's a whole one behind" {
  var game = Game(:first_fog)
  play_while(edit game, flat_walk, now => now.beetle.x < 1800.0)
  play_while(edit game, Input {}, now => now.ridge.crests[2].ticks_left() > 60)
  play_while(edit game, Input { walk: :back }, now => now.beetle.x > 1700.0)
  play_while(edit game, Input { walk: :back }, now => says_left(now))
  expect game.ridge.crust_at(game.beetle.x)?.center == 1140.0
}

test "a beetle that has drunk a crest dry is sent on, or back if it's the last" {
  (crest, advice) = each((3, Advice.dry_go_on), (5, Advice.dry_go_back))
  var game = Game(:gale)
  play_while(edit game, flat_walk, now => now.beetle.x < now.ridge.crests[crest].center + 120.0)
  drink_while(edit game, now => advise(now) != advice)
  expect advise(game) == advice and 10 < game.ridge.crests[crest].water_left() < 20
}

test "the advice never keeps a beetle drinking on a crest that has run dry" (seed: Int) {
  set_time_limit(120s)
  for morning in Morning.all {
    var game = wander(morning, seed)
    drink_while(edit game, now => now.ridge.dampness(now.beetle.x) > 0.4)
    while game.outcome() is none {
      if advise(game) is :rise | :let_go | :ease | :hold | :linger {
        expect game.ridge.dampness(game.beetle.x) > 0.4
      }

      _ = game.advance(follow_advice(game))
    }
  }
}

test "a beetle is only sent back while there's time to drink and come home" {
  // It's 1.9 seconds each way, with 3 to drink and 4 to spare.
  var game = Game(:first_fog)
  play_while(edit game, flat_walk, now => now.seconds_left() > 11)
  expect says_left(game)
  play_while(edit game, flat_walk, now => now.seconds_left() > 10)
  expect advise(game) == :shut_out
}

test "the run for home is called in time to stumble on every worn crust" {
  var game = Game(:thin_crust)
  for crest in 0..3 {
    play_while(edit game, flat_walk, now => now.ridge.crust_at(now.beetle.x) is none)
    play_while(edit game, Input {}, now => now.ridge.crests[crest].ticks_left() > 220)
    play_while(edit game, flat_walk, now => now.ridge.crust_at(now.beetle.x) is not none)
  }

  play_while(edit game, Input { walk: :back }, now => now.beetle.x > 0.0)
  expect not is_time_to_leave(game)
  play_while(edit game, Input {}, now => not is_time_to_leave(now))
  play_while(edit game, flat_walk, now => not now.is_at_burrow())
  expect game.stumbles == 3 and game.outcome() is none
}
