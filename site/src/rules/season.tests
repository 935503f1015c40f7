import ./game { carry_home, give }
import ./records { Records }

pub fn next_of(season: Season) -> Attempt { season.next_attempt() else panic("the season is over") }

// A season whose mornings were won at the first try, with these amounts drunk.
pub fn season_after(number: SeasonNumber, amounts: [Int]) -> Season {
  var season = Season(number)
  for drunk in amounts {
    attempt = next_of(season)
    expect season.take_try(attempt) and season.win(attempt, drunk)
  }

  season
}

test read_season_number {
  "1"                       => 1
  "999"                     => 999
  " 042 "                   => 42
  "0"                       => none
  "1000"                    => none
  "-5"                      => none
  "4.5"                     => none
  "1e2"                     => none
  "99999999999999999999999" => none
  "abc"                     => none
  ""                        => none
}

test "seven wins carry the reserve from each morning to the next" {
  amounts = [650, 900, 200, 520, 610, 380, 700]
  thirsts = List.filled_by(7, i => next_of(season_after(42, amounts[..i])).thirst())
  expect thirsts == [500, 350, 200, 500, 480, 370, 490]
  season = season_after(42, amounts)
  expect season.wins.map(win => Int(win.reserve())) == [150, 300, 0, 20, 130, 10, 210]
  expect season.wins.map(win => win.overflow()) == [0, 250, 0, 0, 0, 0, 0]
  expect season.totals() == Totals { drunk: 3960, used: 3500, overflowed: 250, reserve: 210 }
  expect season.is_survived() and season.next_attempt() is none
}

test "four tries that aren't won end the season, and each begins with the same reserve" {
  var season = season_after(42, [650, 900])
  for spare_tries in [3, 2, 1, 0] {
    attempt = Attempt { season: 42, morning: 3, reserve: 300, spare_tries }
    expect season.take_try(attempt)
  }

  expect season.next_attempt() is none and not season.is_survived()
  expect season.totals() == Totals { drunk: 1550, used: 1000, overflowed: 250, reserve: 300 }
}

test "a try counts once, and not at all after a later one has been taken" {
  var season = Season(42)
  first = next_of(season)
  expect not season.win(first, 650)
  expect season.take_try(first) and not season.take_try(first)
  second = next_of(season)
  expect season.take_try(second) and not season.win(first, 650)
  expect season.win(second, 700) and not season.win(second, 700)
  expect season.totals().drunk == 700 and next_of(season).spare_tries == 2
}

test "a game counts for what was drunk once it's home, and sets none of the five mornings' bests" {
  var season = season_after(42, [650]), records = Records {}
  attempt = next_of(season)
  var game = Game.of(:in_season(attempt))
  expect season.take_try(attempt)
  give(edit game, 600, on_shell: 40)
  season.add(game)
  expect season.morning == 2
  carry_home(edit game)
  for _ in 0..2 { season.add(game) }
  records.add(game)
  expect season.morning == 3 and season.reserve == 250 and records == Records {}
}

type Ending = given_up | home(u8)

test "however its tries end, a season agrees with a plain count, and reads back" (
  endings: List<Ending>,
) {
  var season = Season(7), won = 0, reserve = 0, spare = 3, overflowed = 0
  for ending in endings {
    if won == 7 or spare < 0 { break }
    attempt = Attempt { season: 7, morning: won + 1, reserve, spare_tries: spare }
    expect season.take_try(attempt)
    if ending is :home(extra) {
      expect not season.win(attempt, 499 - reserve)
      expect season.win(attempt, 500 - reserve + 2 * Int(extra))
      won += 1
      reserve = min(2 * Int(extra), 300)
      overflowed += 2 * Int(extra) - reserve
    } else {
      spare -= 1
    }

    expect json.try_decode<Season>(json.encode(season)) == season
  }

  expect (season.next_attempt() is none) == (won == 7 or spare < 0)
  used = 500 * won
  expect season.totals() == Totals { drunk: used + overflowed + reserve, used, overflowed, reserve }
}

test "a saved season that doesn't add up can't be read" {
  (sound, damaged) = each(
    (`"reserve":300,"tries"`, `"reserve":900,"tries"`),
    (`"reserve":300,"tries"`, `"reserve":200,"tries"`),
    (`"morning":3`, `"morning":9`),
    (`"morning":3`, `"morning":2`),
    (`"number":42`, `"number":0`),
    (`"tries":4`, `"tries":5`),
    (`"tries":4,`, ""),
    (`"drunk":650`, `"drunk":600`),
    (`"drunk":900`, `"drunk":100`),
    (`"drunk":900`, `"drunk":9223372036854775807`),
    ("false}", ""),
  )
  text = json.encode(season_after(42, [650, 900]))
  expect text.contains(sound) and json.try_decode<Season>(text.replace(sound, damaged)) is none
}
