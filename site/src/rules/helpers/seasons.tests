// Seasons and their mornings, for tests to start from.
import ../game { Game, carry_home, give }
import ../reserve { Reserve }
import ../season { Attempt, MorningNumber, Season, SeasonNumber, SpareTries }

// A morning of season 42 that begins with this reserve.
pub fn season_game(morning: MorningNumber, reserve: Reserve, spare_tries: SpareTries = 3) -> Game {
  Game.of(:in_season(Attempt { season: 42, morning, reserve, spare_tries }))
}

pub fn next_of(season: Season) -> Attempt { season.next_attempt() else panic("the season is over") }

// Takes the season's next try, and wins it with this much drunk.
pub fn win_next(edit season: Season, drunk: Int) -> Game {
  attempt = next_of(season)
  var game = Game.of(:in_season(attempt))
  expect season.take_try(attempt)
  give(edit game, drunk)
  carry_home(edit game)
  season.add(game)
  game
}

// A season whose mornings were won at the first try, with these amounts drunk.
pub fn season_after(number: SeasonNumber, amounts: [Int]) -> Season {
  var season = Season(number)
  for drunk in amounts { _ = win_next(edit season, drunk) }
  expect season.wins.map(win => Int(win.drunk)) == amounts.list()
  season
}

// Season 42 after these wins, with all of its spare tries spent.
pub fn on_last_try(amounts: [Int]) -> Season {
  var season = season_after(42, amounts)
  for _ in 0..3 { expect season.take_try(next_of(season)) }
  season
}
