// A dry season so far: the mornings that have been won, the reserve, and the tries that are left.
import json { Json }
import ./game { Game }
import ./reserve { Drunk, Reserve, Win, daily_use, thirst_with }

pub const season_count = 999
pub const morning_count = 7
pub const first_spare_tries = 3

pub type SeasonNumber = Int where 1 <= it <= season_count
pub type MorningNumber = Int where 1 <= it <= morning_count
pub type SpareTries = Int where 0 <= it <= first_spare_tries

pub fn read_season_number(typed: Str) -> SeasonNumber? {
  SeasonNumber.of(try typed.trim().parse_digits(10))
}

// One try at one morning. No two in a season are alike.
pub data Attempt {
  season: SeasonNumber,
  morning: MorningNumber,
  reserve: Reserve,
  // The season's `tries_left` once this try has been taken.
  spare_tries: SpareTries,
}

pub fn Attempt.thirst(self) -> Int { thirst_with(@reserve) }

pub type Season {
  pub readonly number: SeasonNumber,
  pub readonly morning: MorningNumber,
  pub readonly reserve: Reserve,
  // The tries that haven't been taken. One is taken at its first move, and is given back while its
  // win stands, so it stays spent however else it ends, even if the page is closed.
  tries_left: Int where 0 <= it <= first_spare_tries + 1,
  // Whether the last try was taken, and hasn't been won, lost or given up. Its window may have been
  // closed since, but that looks the same as one that's paused.
  is_last_try_open: Bool = false,
  pub readonly wins: List<Win>,
  // Whether the player has been shown how the season ended.
  is_end_seen: Bool,
}
  // Every unit drunk on a morning that was won is used, overflowed or in the reserve.
  claim @wins.sum(win => Int(win.drunk))
    == 500 * @wins.size + @wins.sum(win => win.overflow()) + @reserve
  // Each morning begins with the reserve that the one before it left.
  claim every i, win in @wins { win.old_reserve == reserve_after(@wins[..i]) }
  claim @reserve == reserve_after(@wins)
  // There's one win for each morning that has gone by.
  claim @wins.size <= 7 and @morning == min(@wins.size + 1, 7)

pub Season is Json { tries_left as "tries" }

fn reserve_after(wins: [Win]) -> Int { wins.last()?.reserve() else 0 }

pub fn Season.new(number: SeasonNumber) -> Season {
  claim result.next_attempt() == Attempt { season: number, morning: 1, reserve: 0, spare_tries: 3 }

  Season {
    number,
    morning: 1,
    reserve: 0,
    tries_left: first_spare_tries + 1,
    wins: [],
    is_end_seen: false,
  }
}

pub fn Season.is_survived(self) -> Bool { @wins.size == morning_count }

// This is none once the season is over.
pub fn Season.next_attempt(self) -> Attempt? {
  claim (result is none) == (@tries_left == 0 or @wins.size == 7)

  if @is_survived() { none } else { @attempt_leaving(@tries_left - 1) }
}

// Whether replacing this season could take a morning away from the player.
pub fn Season.may_be_in_play(self) -> Bool {
  claim if @next_attempt() is not none { result }

  @next_attempt() is not none or @is_last_try_open
}

pub fn Season.has_end_to_show(self) -> Bool { @next_attempt() is none and not @is_end_seen }

// The season is kept, since its last try may yet be won in another window.
pub fn Season.see_end(edit self) {
  claim identical(self, Season { ..old self, is_end_seen: @is_end_seen })

  @is_end_seen = @next_attempt() is none
}

// The try at this morning that leaves so many more, or none if no try could.
fn Season.attempt_leaving(self, tries_left: Int) -> Attempt? {
  spare_tries = try SpareTries.of(tries_left)
  Attempt { season: @number, morning: @morning, reserve: @reserve, spare_tries }
}

// Whether this is the latest try to have been taken, and hasn't been won.
pub fn Season.has_taken(self, attempt: Attempt) -> Bool {
  not @is_survived() and @attempt_leaving(@tries_left) == attempt
}

// Takes the try at its first move, and returns false if it isn't the season's next.
pub fn Season.take_try(edit self, attempt: Attempt) -> Bool {
  claim result == (old @next_attempt() == attempt)
  claim if result { @has_taken(attempt) } else { identical(self, old self) }
  claim @wins == old @wins

  // A season is in play during any try, even its last.
  claim if result { @may_be_in_play() }

  // Unless it's won, the same morning comes next with one spare try fewer, or the season is over.
  claim if result and attempt.spare_tries == 0 { @next_attempt() is none }
  claim if result and attempt.spare_tries > 0 {
    @next_attempt() == Attempt { ..attempt, spare_tries: attempt.spare_tries - 1 }
  }

  if @next_attempt() != attempt { return false }
  @tries_left -= 1
  @is_last_try_open = @tries_left == 0
  true
}

// Notes that this try was lost, quit or started over. It does nothing once the try has been won.
pub fn Season.end_try(edit self, attempt: Attempt) {
  claim identical(self, Season { ..old self, is_last_try_open: @is_last_try_open })

  // Only the end of the last try takes a season out of play, and it always does.
  claim if old @has_taken(attempt) and attempt.spare_tries == 0 {
    not @may_be_in_play()
  } else {
    @may_be_in_play() == old @may_be_in_play()
  }

  if @has_taken(attempt) { @is_last_try_open = false }
}

// Counts the morning, and returns false if this try isn't under way or didn't drink enough.
fn Season.win(edit self, attempt: Attempt, drunk: Drunk) -> Bool {
  claim result == (old @has_taken(attempt) and attempt.reserve + drunk >= 500)
  claim if not result { identical(self, old self) }
  claim if result {
    @wins == old @wins + [Win { old_reserve: attempt.reserve, drunk }]
  }

  // No morning counts twice, or out of its turn.
  claim if result {
    old @wins.size == attempt.morning - 1 and @wins.size == attempt.morning
  }

  // A win costs no try, and leads to the next morning of the same season.
  claim @number == old @number
  claim if result { @may_be_in_play() == (attempt.morning < 7) }
  claim if result and attempt.morning < 7 {
    @next_attempt() == Attempt { ..attempt, morning: attempt.morning + 1, reserve: @reserve }
  }

  if not @has_taken(attempt) or drunk < attempt.thirst() { return false }
  win = Win { old_reserve: @reserve, drunk }
  @reserve = win.reserve()
  @wins.push(win)
  @morning = min(@morning + 1, morning_count)
  @tries_left += 1
  @is_last_try_open = false
  @is_end_seen = false
  true
}

// Counts a game if it was won, and was the try that's under way.
pub fn Season.add(edit self, game: Game) {
  // Only what was drunk counts, and not the beads on the shell.
  claim if game.outing is :in_season(attempt)
      and old @has_taken(attempt)
      and game.outcome() == :home {
    @wins.size == attempt.morning and @wins[attempt.morning - 1].drunk == game.shell.drunk
  } else {
    identical(self, old self)
  }

  // Counting a win costs no try. The next morning has the spare tries that this one had.
  claim if game.outing is :in_season(won)
      and old @has_taken(won)
      and game.outcome() == :home
      and won.morning < 7 {
    @next_attempt() == Attempt { ..won, morning: won.morning + 1, reserve: @reserve }
  }

  attempt = game.attempt() else return
  if game.outcome() == :home { _ = @win(attempt, game.shell.drunk) }
}

// Whether a spare try can buy another go at the morning that this game won. It can't once the
// season has moved on, as it may have in another window.
pub fn Season.can_replay(self, game: Game) -> Bool {
  claim result
    == (game.outing is :in_season(won)
      and game.outcome() == :home
      and won.morning <= 6
      and won.spare_tries >= 1
      and @next_attempt() == Attempt { ..won, morning: won.morning + 1, reserve: @reserve }
      and @wins[won.morning - 1].old_reserve == won.reserve
      and @wins[won.morning - 1].drunk == game.shell.drunk)

  attempt = game.attempt() else return false
  win = @wins.last() else return false
  game.outcome() == :home
    and attempt.spare_tries > 0
    and (@number, @wins.size) == (attempt.season, attempt.morning)
    and @next_attempt()?.spare_tries == attempt.spare_tries
    and win.old_reserve == attempt.reserve
    and win.drunk == game.shell.drunk
}

// Strikes off this game's win, as though its try had been lost. Returns false if it can't.
pub fn Season.replay(edit self, game: Game) -> Bool {
  claim result == old @can_replay(game)
  claim if result { @wins == (old @wins)[..old @wins.size - 1] } else { identical(self, old self) }

  // The same morning comes next, with the reserve that it began with and one spare try fewer.
  claim if result {
    game.outing is :in_season(won)
      and @next_attempt() == Attempt { ..won, spare_tries: won.spare_tries - 1 }
  }

  // Whichever game is passed, it costs just one of the season's spare tries, and never ends it.
  claim if result {
    old @next_attempt() is some(before)
      and @next_attempt() is some(after)
      and after.spare_tries == before.spare_tries - 1
  }

  if not @can_replay(game) { return false }
  win = @wins.pop() else panic("there's no win to strike off")
  @reserve = win.old_reserve
  @morning -= 1
  @tries_left -= 1
  true
}

pub data Totals { drunk: Int, used: Int, overflowed: Int, reserve: Int }

pub fn Season.totals(self) -> Totals {
  claim result.drunk == result.used + result.overflowed + result.reserve
  claim result.drunk == @wins.sum(win => Int(win.drunk))
  claim result.used == 500 * @wins.size and result.reserve == @reserve

  Totals {
    drunk: @wins.sum(win => Int(win.drunk)),
    used: daily_use * @wins.size,
    overflowed: @wins.sum(win => win.overflow()),
    reserve: @reserve,
  }
}
