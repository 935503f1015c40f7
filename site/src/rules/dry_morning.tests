import ./beetle { flat_pace, flat_walk }
import ./game { Game }
import ./helpers/players { drink_while, play_while }
import ./reserve { Reserve }
import ./season { Attempt }

fn mornings_of(season: SeasonNumber) -> List<DryMorning> {
  List.filled_by(7, i => DryMorning(season, i + 1))
}

test "every season has each kind of morning, never twice running, and less water each day" {
  for season in 1..=999 {
    mornings = mornings_of(season)
    expect Kind.all.all(kind => mornings.any(morning => morning.kind == kind))
    water = mornings.map(morning => morning.ridge().crests.sum(crest => crest.water))
    for i in 1..7 {
      expect mornings[i].kind != mornings[i - 1].kind and water[i] < water[i - 1]
    }
  }
}

test "no two mornings have the same weather, and no two in a season have the same ridge" {
  var seeds = Set<Int>()
  for season in 1..=999 {
    mornings = mornings_of(season)
    for i, morning in mornings {
      expect seeds.add(morning.seed)
      expect not mornings[..i].any(other => other.heights == morning.heights)
    }
  }
}

// This player shares the morning out among the crests. It drinks on each top, and then just past
// its crust, until the crest is dry or its time there is up.
fn play_with_skill(edit game: Game) {
  count = game.ridge.crests.size
  for i in 0..count {
    center = game.ridge.crests[i].center
    play_while(edit game, flat_walk, now => now.beetle.x < center)
    ticks_to_home = ((game.ridge.length() - game.beetle.x) / flat_pace).to_int_clamped()
    until = game.tick + (game.ticks_left() - ticks_to_home - 120) / (count - i)
    drink_while(edit game, now => {
      crest = now.ridge.crests[i]
      now.tick < until and crest.water_left() > 10 and crest.ticks_left() > 90
    })

    play_while(edit game, flat_walk, now => now.beetle.x < center + 120.0)
    drink_while(edit game, now => {
      is_rolling = now.shell.drops.any(drop => drop.is_rolling())
      now.tick < until and (now.ridge.crests[i].water_left() > 10 or is_rolling)
    })
  }

  play_while(edit game, flat_walk, now => not now.is_at_burrow())
}

fn drunk_with_skill(season: SeasonNumber, morning: MorningNumber, reserve: Reserve = 0) -> Int {
  var game = Game.of(:in_season(Attempt { season, morning, reserve, spare_tries: 0 }))
  play_with_skill(edit game)
  expect game.outcome() == :home
  game.shell.drunk
}

test "skill wins every morning of every season with no reserve, and the last gives a third less" {
  set_time_limit(120s)
  season = each(1..=999)
  drunk = List.filled_by(7, i => drunk_with_skill(season, i + 1))
  expect 3 * drunk[6] <= 2 * drunk[0]
}

test "a reserve changes what it takes to win, and not what the same play drinks" (
  season: SeasonNumber,
  morning: MorningNumber,
  reserve: Reserve,
) {
  set_time_limit(120s)
  expect drunk_with_skill(season, morning, reserve: reserve) == drunk_with_skill(season, morning)
}

test "a season's number gives the mornings that it always has" {
  set_time_limit(120s)
  expect List.filled_by(7, i => drunk_with_skill(42, i + 1))
    == [1752, 1431, 1304, 1107, 895, 733, 626]
}
