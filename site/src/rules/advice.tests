import random
import ./beetle { Tilt, flat_pace }
import ./game { carry_home, give }
import ./helpers/seasons { season_game }
import ./morning { Morning }
import ./reserve { Reserve, Win }
import ./season { Attempt, MorningNumber, SeasonNumber }

// The advice allows for a player who takes 0.4 seconds to react, which is this many ticks.
const slow_reaction = 24

// A screen with 30 frames a second can show a line a tick after it's due.
const longest_delay = slow_reaction + 1

// The ticks from one look at the game to the next.
type Gap = Int where 1 <= it <= longest_delay

// The ticks from a line's showing to its being obeyed.
type Lateness = Int where 0 <= it <= longest_delay

// Plays to the end, and looks at the game only once in so many ticks.
fn play_out(morning: Morning, gap: Gap, player: fn(Game) -> Input) -> Game {
  var game = Game(morning)
  finish(edit game, gap, player)
  game
}

fn finish(edit game: Game, gap: Gap, player: fn(Game) -> Input) {
  while game.outcome() is none {
    input = player(game)
    for _ in 0..gap { _ = game.advance(input) }
  }
}

// This player sees nothing but the advice's words, and presses only the keys that they ask for.
fn reader(game: Game) -> Input { keys_for(advise(game)) }

fn keys_for(advice: Advice) -> Input {
  words = advice.text.lower_ascii()
  var input = Input {}
  if says(words, ["walk right", "run for the burrow", "as you go"]) { input.walk = :forward }
  if says(words, ["walk left"]) { input.walk = :back }
  if says(words, ["raise your rear", "drink what you can"]) { input.lift = :raise }
  if says(words, ["get low", "rear low", "lower your rear"]) { input.lift = :lower }
  input
}

fn says(words: Str, phrases: [Str]) -> Bool { phrases.any(phrase => words.contains(phrase)) }

// An expert rides out each gust as steeply as it can, and drinks on the way between crests.
fn expert(game: Game) -> Input {
  match advise(game) {
    :run_home | :move_on => follow_advice(game)
    else => Input { ..follow_advice(game), lift: lift_for_wind(game) }
  }
}

// This player never ducks, and never leaves a crust until it breaks.
fn reckless(game: Game) -> Input {
  match advise(game) {
    :run_home | :climb => follow_advice(game)
    else => Input { lift: :raise }
  }
}

// This player hides from the wind at the burrow's door.
fn timid(game: Game) -> Input {
  if game.is_at_burrow() { Input { lift: :raise } } else { Input { walk: :forward } }
}

// This player holds a headstand in one place, until it's time to leave.
fn camper(game: Game, place: F64) -> Input {
  is_walking = game.beetle.x < place or advise(game) == :run_home
  if is_walking { flat_walk } else { Input { lift: :raise } }
}

test "the advice gets a slow player home without a stumble" (morning: Morning) {
  game = play_out(morning, longest_delay, follow_advice)
  expect game.outcome() == :home and game.stumbles == 0
}

test "doing only what the advice's words say wins every morning without a stumble" {
  set_time_limit(120s)
  game = play_out(Morning.all[each(0..Morning.all.size)], each(1..=longest_delay), reader)
  expect game.outcome() == :home and game.stumbles == 0
}

test "trying a headstand first, and then doing what the words say, wins Wisps and Gale" {
  var game = Game(each(Morning.wisps, Morning.gale))
  play_while(edit game, Input { lift: :raise }, now => now.tick < 60)
  finish(edit game, 15, reader)
  expect game.outcome() == :home and game.stumbles == 0
}

test "the words win every morning from whatever stance the player has tried first" (
  tilt: Tilt,
  gap: Gap,
) {
  set_time_limit(120s)
  for morning in Morning.all {
    var game = Game(morning)
    play_while(edit game, Input { lift: :raise }, now => now.beetle.tilt < tilt)
    finish(edit game, gap, reader)
    expect game.outcome() == :home and game.stumbles == 0
  }
}

// A line of advice, the wind as it came, the tick of the player's answer, and how long it showed.
data Line { advice: Advice, wind: Int, obeyed_at: Int, ticks: Int = 0 }

data Reading { game: Game, lines: List<Line> }

// What a player does who's due to answer one line before the line that came ahead of it.
type Overlap = skips | keeps_order

// This player obeys each line some ticks after it shows. `lateness` gets the line's number and what
// it says.
fn read_late(take game: Game, overlap: Overlap, lateness: fn(Int, Advice) -> Lateness) -> Reading {
  var lines = List<Line>()
  while game.outcome() is none {
    advice = advise(game)
    if lines.last()?.advice != advice {
      earliest = if overlap == :keeps_order and lines.last() is some(last) {
        last.obeyed_at
      } else {
        0
      }

      obeyed_at = max(game.tick + lateness(lines.size, advice), earliest)
      lines.push(Line { advice, wind: game.wind(), obeyed_at })
    }

    lines[lines.size - 1].ticks += 1
    obeyed = lines.last_where(line => line.obeyed_at <= game.tick)
    _ = game.advance(obeyed.map(line => keys_for(line.advice)) else Input {})
  }

  Reading { game, lines }
}

fn Reading.is_clean_win(self) -> Bool { @game.outcome() == :home and @game.stumbles == 0 }

// The lines that showed for under 0.3 seconds.
fn Reading.brief_lines(self) -> Int { @lines.count(line => line.ticks < 18) }

test "a player who's 0.1, 0.2, 0.3 or 0.4 seconds late wins Gale, and sees few brief lines" {
  ticks = each(6, 12, 18, slow_reaction)
  reading = read_late(Game(:gale), :skips, (_, _) => ticks)
  expect reading.is_clean_win()
  expect reading.brief_lines() <= 5
}

test "the words win each morning with the same water as ever, answered at once or late" {
  (ticks, amounts) =
    each((0, [656, 373, 456, 465, 437]), (slow_reaction, [645, 419, 505, 501, 384]))
  for i, morning in Morning.all {
    reading = read_late(Game(morning), :keeps_order, (line, _) => if line == 0 { 0 } else { ticks })
    expect reading.is_clean_win() and reading.game.shell.drunk == amounts[i]
  }
}

// Whether the player was told to tilt twice running, in much the same wind.
fn Reading.was_unsettled(self) -> Bool {
  orders = @lines.filter(line => keys_for(line.advice) != Input {})
  any i in 1..orders.size {
    pair = orders[i - 1..i + 1]
    pair.all(line => line.advice is :rise | :ease) and (pair[0].wind - pair[1].wind).abs() < 10
  }
}

test "at every lateness up to 0.4 seconds, the words win, and from 0.1 they're steady too" {
  set_time_limit(120s)
  ticks = each(0..=longest_delay)

  // The sun waits for the first move, but that may not be the one that the advice asks for.
  first_ticks = each(0, ticks)
  for morning in Morning.all {
    reading =
      read_late(Game(morning), :skips, (line, _) => if line == 0 { first_ticks } else { ticks })
    expect reading.is_clean_win()
    if ticks >= 6 {
      expect reading.brief_lines() <= 5 and not reading.was_unsettled()
    }
  }
}

test "the words win for a player whose lateness varies from line to line" (seed: Int) {
  set_time_limit(120s)
  var rng = random.new(seed)
  for morning in Morning.all {
    expect read_late(Game(morning), :skips, (_, _) => rng.between(0, slow_reaction)).is_clean_win()
  }
}

test "being late for \"Raise your rear\" and quicker for the rest still wins" {
  (morning, slow_lines, slow, quick) = each(
    (Morning.thin_crust, [Advice.rise].list(), slow_reaction, 0),
    (Morning.thin_crust, [Advice.rise].list(), 18, 0),
    (Morning.thin_crust, [Advice.rise, :duck].list(), slow_reaction, 6),
    (Morning.gale, [Advice.rise, :move_on].list(), slow_reaction, 0),
  )
  reading = read_late(Game(morning), :keeps_order, (line, advice) => {
    if line == 0 { 0 } else if slow_lines.has(advice) { slow } else { quick }
  })

  expect reading.game.shell.drunk >= morning.thirst
  expect reading.is_clean_win()
}

type Kind = raising | ducking | leaving | climbing | stopping | easing | other

table kind_of(advice: Advice) -> Kind {
  :rise                                  => :raising
  :duck                                  => :ducking
  :move_on or :dry_go_on or :dry_go_back => :leaving
  :climb                                 => :climbing
  :let_go or :hold                       => :stopping
  :ease                                  => :easing
  else                                   => :other
}

test "the words win, whichever kinds of line are answered at once and whichever 0.4 seconds late" {
  set_time_limit(120s)
  overlap = each(Overlap.keeps_order, Overlap.skips)

  // This has a bit for each kind.
  slow_kinds = each(0..128)
  for morning in Morning.all {
    reading = read_late(Game(morning), overlap, (line, advice) => {
      if line > 0 and (slow_kinds >> Int(kind_of(advice))) & 1 == 1 { slow_reaction } else { 0 }
    })

    expect reading.is_clean_win()
  }
}

// Lateness that's drawn evenly averages out, so this draws a habit for each kind, and then lapses.
test "the words win for a player who has a lateness for each kind, but doesn't keep to it" (
  seed: Int,
  overlap: Overlap,
) {
  set_time_limit(120s)
  var rng = random.new(seed)
  habits = List.filled_by(
    Kind.all.size,
    _ => [0, slow_reaction, rng.between(0, slow_reaction)][rng.below(3)],
  )
  for morning in Morning.all {
    reading = read_late(Game(morning), overlap, (_, advice) => {
      if rng.chance(0.8) { habits[Int(kind_of(advice))] } else { slow_reaction * rng.below(2) }
    })

    expect reading.is_clean_win()
  }
}

// The quickest player stops lowest, and so has the least water to spare.
test "the words win Gale for a player who's a tick late at most" {
  var rng = random.new(each(0..20))
  expect read_late(Game(:gale), :skips, (_, _) => rng.between(0, 1)).is_clean_win()
}

// The route is timed at a flat pace. Only a beetle that's out of time has to drink as it walks.
test "any advice that asks for a walk asks for a flat one, unless it's to drink on the way" {
  for advice in Advice.all.filter(advice => advice != :hurry) {
    input = keys_for(advice)
    expect input.walk == :stay or input.lift == :lower
  }
}

test "a stance is too low, steep enough, good to hold or too steep, according to the wind" {
  // The beetle reaches the second top in a lull. The wind is 44%, which it can take up to 49°.
  (tilt, advice) = each(
    (23, Advice.rise),
    (24, Advice.let_go),
    (43, Advice.let_go),
    (44, Advice.hold),
    (49, Advice.hold),
    (50, Advice.ease),
  )
  var game = Game(:gale)
  play_while(edit game, Input {}, now => now.tick < 75)
  play_while(edit game, flat_walk, now => now.beetle.x < 1130.0)
  play_while(edit game, Input { lift: :raise }, now => now.beetle.tilt < tilt)
  expect game.wind() == 44 and advise(game) == advice
}

test "three stars can be won" (morning: Morning) {
  games =
    [1, 10].map(ticks => play_out(morning, ticks, follow_advice)) + [play_out(morning, 1, expert)]
  expect games.any(game => game.outcome() == :home and morning.stars(game.shell.drunk) == 3)
}

test "recklessness spills water, and drinks less than care does" (morning: Morning) {
  shell = play_out(morning, 10, reckless).shell
  expect shell.spilled > shell.caught / 6
  expect shell.drunk < play_out(morning, 10, follow_advice).shell.drunk
}

test "staying on one crest, or just past its crust, never earns a second star" (morning: Morning) {
  for crest in morning.ridge().crests {
    for place in [crest.center, crest.center + 130.0] {
      expect play_out(morning, 10, game => camper(game, place)).shell.drunk < morning.plenty
    }
  }
}

test "a sheltered hollow never gives enough to drink" (morning: Morning) {
  expect play_out(morning, 10, timid).outcome() == :sunstruck
}

pub fn play_while(edit game: Game, input: Input, goes_on: fn(Game) -> Bool) {
  while game.outcome() is none and goes_on(game) { _ = game.advance(input) }
}

pub fn drink_while(edit game: Game, goes_on: fn(Game) -> Bool) {
  while game.outcome() is none and goes_on(game) {
    _ = game.advance(Input { lift: lift_for_wind(game) })
  }
}

// Walks flat to the burrow, and returns the stars that the water would earn there.
fn stars_at_home(edit game: Game) -> Int {
  play_while(edit game, flat_walk, now => not now.is_at_burrow())
  game.stars()
}

test "standing just past one crust earns one star at most" {
  (morning, walking_ticks, seconds_left) = each(
    (Morning.gale, 996, 12),
    (Morning.sea_wind, 456, 12),
    (Morning.thin_crust, 726, 16),
    (Morning.first_fog, 456, 8),
  )
  var game = Game(morning)
  play_while(edit game, flat_walk, now => now.tick < walking_ticks)
  drink_while(edit game, now => now.seconds_left() > seconds_left)
  expect stars_at_home(edit game) <= 1
}

test "drinking on a top and then just past its crust earns one star at most" (morning: Morning) {
  for i, crest in morning.ridge().crests {
    var game = Game(morning)
    play_while(edit game, flat_walk, now => now.beetle.x < crest.center)
    drink_while(edit game, now => now.ridge.crests[i].ticks_left() > 75)
    play_while(edit game, flat_walk, now => now.beetle.x < crest.center + 120.0)
    drink_while(edit game, now => not is_time_to_leave(now))
    expect stars_at_home(edit game) <= 1
  }
}

// For so many ticks the beetle makes for a place, which is measured from the hollow before its
// crest. It lets its wobble build up to this percentage before it ducks.
data Shuffle { place: Int, ticks: Int, daring: Int }

// Walks flat to a crest, repeats the shuffles on it until it has to leave, and walks flat home.
fn stars_for_staying(morning: Morning, crest: Int, shuffles: [Shuffle]) -> Int {
  hollow = 760.0 * F64(crest)
  var game = Game(morning), turn = 0
  play_while(edit game, flat_walk, now => now.beetle.x < hollow + F64(shuffles[0].place))
  while can_stay(game) {
    shuffle = shuffles[turn % shuffles.size]
    place = hollow + F64(shuffle.place)
    for _ in 0..shuffle.ticks {
      if can_stay(game) { _ = game.advance(shuffle_to(game, place, shuffle.daring)) }
    }

    turn += 1
  }

  stars_at_home(edit game)
}

fn can_stay(game: Game) -> Bool {
  ticks_to_home = (game.ridge.length() - game.beetle.x) / flat_pace
  game.outcome() is none and F64(game.ticks_left()) > ticks_to_home + 30.0
}

fn shuffle_to(game: Game, place: F64, daring: Int) -> Input {
  gap = place - game.beetle.x
  is_daring = 100.0 * game.beetle.unsteadiness() < F64(daring)
  Input {
    walk: if gap > 10.0 { :forward } else if gap < -10.0 { :back } else { :stay },
    lift: if is_daring { :raise } else { lift_for_wind(game) },
  }
}

test "standing anywhere on any crest earns one star at most" (morning: Morning) {
  set_time_limit(120s)
  for crest in 0..morning.ridge().crests.size {
    for place in 30..760 by 60 {
      for daring in [0, 50] {
        expect stars_for_staying(morning, crest, [Shuffle { place, ticks: 60, daring }]) <= 1
      }
    }
  }
}

test "shuffling about on any crest earns one star at most" (morning: Morning, seed: Int) {
  set_time_limit(120s)
  var rng = random.new(seed)
  shuffles = List.filled_by(3, _ => Shuffle {
    place: rng.between(10, 750),
    ticks: rng.between(30, 2400),
    daring: rng.below(90),
  })

  for crest in 0..morning.ridge().crests.size {
    expect stars_for_staying(morning, crest, shuffles) <= 1
  }
}

fn says_left(game: Game) -> Bool {
  reader(game).walk == :back and follow_advice(game).walk == :back
}

test "a step back from the burrow on First fog doesn't change the advice, and following it wins" {
  var game = Game(:first_fog)
  play_while(edit game, flat_walk, now => now.tick < 900)
  play_while(edit game, Input { walk: :back }, now => now.tick < 915)
  expect says_left(game)
  finish(edit game, each(1, 10, longest_delay), follow_advice)
  expect game.outcome() == :home
}

test "following the advice from the burrow wins Sea wind with 51 seconds left" {
  var game = Game(:sea_wind)
  play_while(edit game, flat_walk, now => now.tick < 1140)
  expect game.is_at_burrow() and game.seconds_left() == 51
  finish(edit game, each(1, 10, longest_delay), follow_advice)
  expect game.outcome() == :home
}

test "hurrying to the burrow and then following the advice wins the first two mornings" (
  ticks_at_door: u8,
  gap: Gap,
) {
  for morning in [Morning.first_fog, :sea_wind] {
    var game = Game(morning)
    play_while(edit game, flat_walk, now => not now.is_at_burrow())
    for _ in 0..Int(ticks_at_door) { _ = game.advance(flat_walk) }
    var read_game = copy game
    finish(edit game, gap, follow_advice)
    finish(edit read_game, gap, reader)
    expect game.outcome() == :home and read_game.outcome() == :home
  }
}

test "turning back from the burrow within 3 seconds wins the first two mornings for a late player" (
  seed: Int,
  overlap: Overlap,
) {
  set_time_limit(120s)
  var rng = random.new(seed)
  habits = List.filled_by(Kind.all.size, _ => slow_reaction * rng.below(2))
  for morning in [Morning.first_fog, :sea_wind] {
    var game = Game(morning)
    play_while(edit game, flat_walk, now => not now.is_at_burrow())
    for _ in 0..rng.between(0, 180) { _ = game.advance(flat_walk) }
    reading = read_late(game, overlap, (_, advice) => habits[Int(kind_of(advice))])
    expect reading.game.outcome() == :home
  }
}

// Drifts toward the burrow with no thought for the advice, and leaves the crests in any state.
fn wander(morning: Morning, seed: Int) -> Game {
  var game = Game(morning), rng = random.new(seed)
  last_tick = rng.below(morning.ticks())
  while game.tick < last_tick and game.outcome() is none {
    input = Input {
      walk: [Walk.forward, :forward, :forward, :forward, :stay, :back][rng.below(6)],
      lift: [Lift.lower, :lower, :raise][rng.below(3)],
    }

    until = min(game.tick + rng.below(400), last_tick)
    play_while(edit game, input, now => now.tick < until)
  }

  game
}

// Whether the beetle is thirsty and down past the last crest, with a good one behind it. The time
// allows 8 seconds to drink and to spare, and 2 for a stumble on each crust in between.
fn ought_to_go_back(game: Game) -> Bool {
  (x, home) = (game.beetle.x, game.ridge.length())
  not game.is_quenched() and x > home - 150.0 and game.ridge.crests.any(crest => {
    seconds = 8 + 2 * game.ridge.crests.count(other => other.center > crest.center)
    walk = (x - crest.center) + (home - crest.center)
    crest.ticks_left() > 200
      and crest.water_left() > 100
      and F64(game.ticks_left() - 60 * seconds) > walk / flat_pace
  })
}

// Whether the beetle is on a top, or on the high ground just past its crust.
fn is_up(game: Game) -> Bool {
  game.ridge.crests.any(crest => -120.0 < game.beetle.x - crest.center <= 220.0)
}

test "a thirsty beetle past the last crest is told to walk left until it's up on one" (seed: Int) {
  set_time_limit(120s)
  for morning in Morning.all {
    var game = wander(morning, seed)
    play_while(edit game, flat_walk, now => now.beetle.x < now.ridge.length() - 100.0)
    if not ought_to_go_back(game) { continue }
    while says_left(game) or advise(game) is :get_up | :duck {
      _ = game.advance(follow_advice(game))
      expect game.outcome() is none
    }

    expect is_up(game) and advise(game) is :rise | :let_go | :hold | :linger
  }
}

test "once it's been sent left and right, a beetle drinks before it's sent left again" (
  seed: Int,
  gap: Gap,
) {
  set_time_limit(120s)
  for morning in Morning.all {
    var game = wander(morning, seed), walks = List<Walk>()
    while game.outcome() is none {
      input = follow_advice(game)
      if input.walk != :stay and walks.last() != input.walk { walks.push(input.walk) }
      expect walks.count(walk => walk == :back) <= 1
      for _ in 0..gap {
        if game.advance(input).any(event => event is :drank(_)) { walks.clear() }
      }
    }
  }
}

test "a beetle that's sent back isn't led onto a crust too thin to drink on" {
  var game = Game(each(Morning.thin_crust, Morning.gale))
  play_while(edit game, flat_walk, now => not now.is_at_burrow())
  while game.shell.drunk == 0 {
    expect follow_advice(game).walk != :forward and game.outcome() is none
    _ = game.advance(follow_advice(game))
  }
}

test "a thirsty beetle is led over a broken crest to a whole one" {
  var game = Game(:first_fog)
  play_while(edit game, flat_walk, now => now.beetle.x < 1900.0)
  play_while(edit game, Input {}, now => now.stumbles == 0)
  play_while(edit game, flat_walk, now => now.beetle.is_dazed())
  play_while(edit game, Input { walk: :back }, now => says_left(now))
  expect game.ridge.crust_at(game.beetle.x)?.center == 1140.0
}

test "a thirsty beetle isn't led on over a worn crust when there's a whole one behind" {
  var game = Game(:first_fog)
  play_while(edit game, flat_walk, now => now.beetle.x < 1800.0)
  play_while(edit game, Input {}, now => now.ridge.crests[2].ticks_left() > 60)
  play_while(edit game, Input { walk: :back }, now => now.beetle.x > 1700.0)
  play_while(edit game, Input { walk: :back }, now => says_left(now))
  expect game.ridge.crust_at(game.beetle.x)?.center == 1140.0
}

test "a beetle that has drunk a crest dry is sent on, or back if it's the last" {
  (crest, advice) = each((3, Advice.dry_go_on), (5, Advice.dry_go_back))
  var game = Game(:gale)
  play_while(edit game, flat_walk, now => now.beetle.x < now.ridge.crests[crest].center + 120.0)
  drink_while(edit game, now => advise(now) != advice)
  expect advise(game) == advice and 10 < game.ridge.crests[crest].water_left() < 20
}

test "the advice never keeps a beetle drinking on a crest that has run dry" (seed: Int) {
  set_time_limit(120s)
  for morning in Morning.all {
    var game = wander(morning, seed)
    drink_while(edit game, now => now.ridge.dampness(now.beetle.x) > 0.4)
    while game.outcome() is none {
      if advise(game) is :rise | :let_go | :ease | :hold | :linger {
        expect game.ridge.dampness(game.beetle.x) > 0.4
      }

      _ = game.advance(follow_advice(game))
    }
  }
}

test "a beetle is only sent back while there's time to drink and come home" {
  // It's 1.9 seconds each way, with 3 to drink and 4 to spare.
  var game = Game(:first_fog)
  play_while(edit game, flat_walk, now => now.seconds_left() > 11)
  expect says_left(game)
  play_while(edit game, flat_walk, now => now.seconds_left() > 10)
  expect advise(game) == :shut_out
}

test "the run for home is called in time to stumble on every worn crust" {
  var game = Game(:thin_crust)
  for crest in 0..3 {
    play_while(edit game, flat_walk, now => now.ridge.crust_at(now.beetle.x) is none)
    play_while(edit game, Input {}, now => now.ridge.crests[crest].ticks_left() > 220)
    play_while(edit game, flat_walk, now => now.ridge.crust_at(now.beetle.x) is not none)
  }

  play_while(edit game, Input { walk: :back }, now => now.beetle.x > 0.0)
  expect not is_time_to_leave(game)
  play_while(edit game, Input {}, now => not is_time_to_leave(now))
  play_while(edit game, flat_walk, now => not now.is_at_burrow())
  expect game.stumbles == 3 and game.outcome() is none
}

test "a beetle that's shut out is told to drink what it can, unless the fog there is gone" {
  // A few more units are caught on the way down to the burrow.
  (units_on_leaving, units) = each((11, 10), (24, 19), (25, 20), (106, 100))
  var game = Game(:wisps)
  play_while(edit game, flat_walk, now => now.beetle.x < now.ridge.crests[4].center + 120.0)
  drink_while(edit game, now => now.ridge.crests[4].water_left() > units_on_leaving)
  play_while(edit game, flat_walk, now => now.seconds_left() > 5)
  expect game.is_at_burrow() and game.ridge.crests[4].water_left() == units
  words = advise(game).text
  if units < 20 {
    expect ["fog here is gone", "beads on your shell", "start over"].all(it => words.contains(it))
  } else {
    expect words == "You’re too thirsty to go in. Drink what you can here!"
  }
}

fn first_try(season: SeasonNumber, morning: MorningNumber, reserve: Reserve) -> Game {
  Game.of(:in_season(Attempt { season, morning, reserve, spare_tries: 3 }))
}

test "doing what the words say, 0.2 seconds late, wins the first two mornings of every season" {
  set_time_limit(120s)
  season = each(1..=999)

  // The sun waits for the first move, but that may not be the one that the advice asks for.
  first_ticks = each(0, 12)
  var reserve: Reserve = 0
  for morning in 1..=2 {
    start = first_try(season, morning, reserve)
    game = read_late(start, :skips, (line, _) => if line == 0 { first_ticks } else { 12 }).game
    expect game.outcome() == :home
    reserve = Win { old_reserve: reserve, drunk: game.shell.drunk }.reserve()
  }
}

test "the words win a season's first two mornings with any reserve, up to 0.4 seconds late" (
  season: SeasonNumber,
  reserve: Reserve,
  ticks: Lateness,
) {
  set_time_limit(120s)
  for start in [first_try(season, 1, 0), first_try(season, 2, reserve)] {
    expect read_late(start, :skips, (_, _) => ticks).game.outcome() == :home
  }
}

test "in a season, the advice aims for the thirst, and then speaks of the reserve" {
  (drunk, words) = each(
    (349, "Raise your rear"),
    (350, "stay to fill the reserve"),
    (649, "stay to fill the reserve"),
    (650, "That fills the reserve"),
  )
  var game = season_game(2, 150)
  play_while(edit game, flat_walk, now => now.beetle.x < 1900.0)
  play_while(edit game, Input {}, now => advise(now) != :rise)
  give(edit game, drunk - game.shell.drunk)
  expect game.shell.drunk == drunk and advise(game).text.contains(words)
}

test "a beetle that's shut out with no fog is told to start over only if it has a spare try" {
  spare_tries = each(0..=3)
  var game = season_game(7, 0, spare_tries: spare_tries)
  give(edit game, 0, on_shell: game.ridge.crests.sum(crest => crest.water))
  carry_home(edit game)
  words = advise(game).text
  expect words.contains("fog here is gone") and words.contains("start over") == (spare_tries > 0)
}

// The claims about stars and tries name these two lines.
test "only one line speaks of stars, and only one of another try" {
  expect Advice.all.filter(advice => says(advice.text, ["stars", "star ", "star."])) == [:linger]
  expect Advice.all.filter(advice => says(advice.text, ["start over", "try", "again"]))
    == [:fog_gone]
}
