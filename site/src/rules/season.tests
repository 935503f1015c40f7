import ./game { carry_home, give }
import ./helpers/seasons { next_of, season_after, season_game, win_next }
import ./records { Records }

test read_season_number {
  "1"                       => 1
  "999"                     => 999
  " 042 "                   => 42
  "0"                       => none
  "1000"                    => none
  "-5"                      => none
  "4.5"                     => none
  "1e2"                     => none
  "99999999999999999999999" => none
  "abc"                     => none
  ""                        => none
}

test "seven wins carry the reserve from each morning to the next" {
  amounts = [650, 900, 200, 520, 610, 380, 700]
  thirsts = List.filled_by(7, i => next_of(season_after(42, amounts[..i])).thirst())
  expect thirsts == [500, 350, 200, 500, 480, 370, 490]
  season = season_after(42, amounts)
  expect season.wins.map(win => Int(win.reserve())) == [150, 300, 0, 20, 130, 10, 210]
  expect season.wins.map(win => win.overflow()) == [0, 250, 0, 0, 0, 0, 0]
  expect season.totals() == Totals { drunk: 3960, used: 3500, overflowed: 250, reserve: 210 }
  expect season.is_survived() and season.next_attempt() is none
}

test "four tries that aren't won end the season, and each begins with the same reserve" {
  var season = season_after(42, [650, 900])
  for spare_tries in [3, 2, 1, 0] {
    attempt = Attempt { season: 42, morning: 3, reserve: 300, spare_tries }
    expect season.take_try(attempt)
  }

  expect season.next_attempt() is none and not season.is_survived()
  expect season.totals() == Totals { drunk: 1550, used: 1000, overflowed: 250, reserve: 300 }
}

test "a try counts once, and not at all after a later one has been taken" {
  var season = Season(42)
  first = next_of(season)
  expect not season.win(first, 650)
  expect season.take_try(first) and not season.take_try(first)
  second = next_of(season)
  expect season.take_try(second) and not season.win(first, 650)
  expect season.win(second, 700) and not season.win(second, 700)
  expect season.totals().drunk == 700 and next_of(season).spare_tries == 2
}

test "a game counts for what was drunk once it's home, and sets none of the five mornings' bests" {
  var season = season_after(42, [650]), records = Records {}
  attempt = next_of(season)
  var game = Game.of(:in_season(attempt))
  expect season.take_try(attempt)
  give(edit game, 600, on_shell: 40)
  season.add(game)
  expect season.morning == 2
  carry_home(edit game)
  for _ in 0..2 { season.add(game) }
  records.add(game)
  expect season.morning == 3 and season.reserve == 250 and records == Records {}
}

test "with a reserve of 150, the gauge runs to 350 and then to 650, and beads don't count" {
  var game = season_game(2, 150)
  expect game.goal() == 350
  give(edit game, 349, on_shell: 40)
  carry_home(edit game)
  expect game.shell.drunk == 349 and game.shell.held() == 40
  expect game.outcome() is none and game.goal() == 350
  give(edit game, 1)
  expect game.outcome() == :home and game.goal() == 650
  give(edit game, 1000)
  expect game.goal() == 650 and game.stars() == 0
}

test "a morning that's played again begins as it did, and its new win stands even if it's smaller" {
  var season = season_after(42, [650])
  game = win_next(edit season, 900)
  expect season.replay(game)
  expect next_of(season) == Attempt { season: 42, morning: 2, reserve: 150, spare_tries: 2 }
  expect season.totals() == Totals { drunk: 650, used: 500, overflowed: 0, reserve: 150 }
  _ = win_next(edit season, 400)
  expect next_of(season) == Attempt { season: 42, morning: 3, reserve: 50, spare_tries: 2 }
  expect season.totals() == Totals { drunk: 1050, used: 1000, overflowed: 0, reserve: 50 }
}

test "each spare try buys one more go, and there's none after the last" {
  var season = Season(42)
  for (drunk, spare_tries) in [(520, 2), (560, 1), (600, 0)] {
    game = win_next(edit season, drunk)
    expect season.replay(game) and not season.replay(game)
    expect next_of(season) == Attempt { season: 42, morning: 1, reserve: 0, spare_tries }
  }

  last = win_next(edit season, 650)
  expect not season.replay(last)
  expect next_of(season) == Attempt { season: 42, morning: 2, reserve: 150, spare_tries: 0 }
}

test "the first six mornings can be played again, and the seventh can't" {
  morning = each(1..=7)
  var season = season_after(42, List.filled(morning - 1, 600))
  game = win_next(edit season, 500)
  expect season.replay(game) == (morning < 7)
}

test "a win can't be struck off once the season has moved on, or by another game" {
  var season = Season(42)
  game = win_next(edit season, 520)
  expect season.can_replay(game) and not season.can_replay(Game(:first_fog))
  match each("next begun", "next won", "next played again", "other season", "other win") {
    "next begun" => expect season.take_try(next_of(season))
    "next won" => _ = win_next(edit season, 520)
    "next played again" => {
      next = win_next(edit season, 520)
      expect season.replay(next)
    }
    "other season" => season = season_after(43, [520])
    else => season = season_after(42, [521])
  }

  before = copy season
  expect not season.replay(game) and season == before
}

type Ending = given_up | home(u8) | played_again(u8)

test "however its tries end, a season agrees with a plain count, and reads back" (
  endings: List<Ending>,
) {
  var season = Season(7), won = 0, reserve = 0, spare = 3, overflowed = 0
  for ending in endings {
    if won == 7 or spare < 0 { break }
    attempt = Attempt { season: 7, morning: won + 1, reserve, spare_tries: spare }
    expect next_of(season) == attempt
    match ending {
      :given_up => {
        expect season.take_try(attempt) and season.may_be_in_play()
        season.end_try(attempt)
        spare -= 1
      }
      :home(extra) => {
        expect season.take_try(attempt) and not season.win(attempt, 499 - reserve)
        expect season.win(attempt, 500 - reserve + 2 * Int(extra))
        won += 1
        reserve = min(2 * Int(extra), 300)
        overflowed += 2 * Int(extra) - reserve
      }
      :played_again(extra) => {
        game = win_next(edit season, 500 - reserve + Int(extra))
        is_allowed = spare > 0 and won < 6
        expect season.replay(game) == is_allowed
        if is_allowed { spare -= 1 } else { (won, reserve) = (won + 1, Int(extra)) }
      }
    }

    expect season.may_be_in_play() == (won < 7 and spare >= 0)
    expect json.try_decode<Season>(json.encode(season)) == season
  }

  expect (season.next_attempt() is none) == (won == 7 or spare < 0)
  used = 500 * won
  expect season.totals() == Totals { drunk: used + overflowed + reserve, used, overflowed, reserve }
}

test "a saved season that doesn't add up can't be read" {
  (sound, damaged) = each(
    (`"reserve":300,"tries"`, `"reserve":900,"tries"`),
    (`"reserve":300,"tries"`, `"reserve":200,"tries"`),
    (`"morning":3`, `"morning":9`),
    (`"morning":3`, `"morning":2`),
    (`"number":42`, `"number":0`),
    (`"tries":4`, `"tries":5`),
    (`"tries":4,`, ""),
    (`"drunk":650`, `"drunk":600`),
    (`"drunk":900`, `"drunk":100`),
    (`"drunk":900`, `"drunk":9223372036854775807`),
    ("false}", ""),
  )
  text = json.encode(season_after(42, [650, 900]))
  expect text.contains(sound) and json.try_decode<Season>(text.replace(sound, damaged)) is none
}

test "a season that was saved before mornings could be played again goes on from where it was" {
  text = `{"number":42,"morning":2,"reserve":150,"tries":3,"wins":[{"old_reserve":0,"drunk":650}],"is_end_seen":false}`
  season = json.decode<Season>(text)
  expect next_of(season) == Attempt { season: 42, morning: 2, reserve: 150, spare_tries: 2 }
  expect json.encode(season) == text.replace(`"wins"`, `"is_last_try_open":false,"wins"`)
}

test "a season that was saved as over before open tries were noted stays over" {
  text = `{"number":42,"morning":2,"reserve":150,"tries":0,"wins":[{"old_reserve":0,"drunk":650}],"is_end_seen":false}`
  season = json.decode<Season>(text)
  expect season.has_end_to_show() and not season.may_be_in_play()
}
