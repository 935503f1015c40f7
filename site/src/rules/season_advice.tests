// The advice on a season's mornings.
import ./advice { advise }
import ./beetle { Input, flat_walk }
import ./game { Game, carry_home, give }
import ./helpers/players { Lateness, play_while }
import ./helpers/reader { read_late }
import ./helpers/seasons { season_game }
import ./reserve { Reserve, Win }
import ./season { Attempt, MorningNumber, SeasonNumber }

fn first_try(season: SeasonNumber, morning: MorningNumber, reserve: Reserve) -> Game {
  Game.of(:in_season(Attempt { season, morning, reserve, spare_tries: 3 }))
}

test "doing what the words say, 0.2 seconds late, wins the first two mornings of every season" {
  set_time_limit(120s)
  season = each(1..=999)

  // The sun waits for the first move, but that may not be the one that the advice asks for.
  first_ticks = each(0, 12)
  var reserve: Reserve = 0
  for morning in 1..=2 {
    start = first_try(season, morning, reserve)
    game = read_late(start, :skips, (line, _) => if line == 0 { first_ticks } else { 12 }).game
    expect game.outcome() == :home
    reserve = Win { old_reserve: reserve, drunk: game.shell.drunk }.reserve()
  }
}

test "the words win a season's first two mornings with any reserve, up to 0.4 seconds late" (
  season: SeasonNumber,
  reserve: Reserve,
  ticks: Lateness,
) {
  set_time_limit(120s)
  for start in [first_try(season, 1, 0), first_try(season, 2, reserve)] {
    expect read_late(start, :skips, (_, _) => ticks).game.outcome() == :home
  }
}

test "in a season, the advice aims for the thirst, and then speaks of the reserve" {
  (drunk, words) = each(
    (349, "Raise your rear"),
    (350, "stay to fill the reserve"),
    (649, "stay to fill the reserve"),
    (650, "That fills the reserve"),
  )
  var game = season_game(2, 150)
  play_while(edit game, flat_walk, now => now.beetle.x < 1900.0)
  play_while(edit game, Input {}, now => advise(now) != :rise)
  give(edit game, drunk - game.shell.drunk)
  expect game.shell.drunk == drunk and advise(game).text.contains(words)
}

test "a beetle that's shut out with no fog is told to start over only if it has a spare try" {
  spare_tries = each(0..=3)
  var game = season_game(7, 0, spare_tries: spare_tries)
  give(edit game, 0, on_shell: game.ridge.crests.sum(crest => crest.water))
  carry_home(edit game)
  words = advise(game).text
  expect words.contains("fog here is gone") and words.contains("start over") == (spare_tries > 0)
}
