// The dialogs that begin a dry season and go on with one.
import widgets/dialog
import ./game_dialog { GameDialog }
import ./outlook { Forecasts, Outlook }
import ./play
import ./rules/reserve { daily_use, full_reserve }
import ./rules/season {
  Attempt, Season, SeasonNumber, first_spare_tries, morning_count, read_season_number, season_count,
}
import ./saved_season { Unsaved }
import ./season_results { SeasonEnd }
import ./words { season_length, spelled }

type Menu = closed | progress | chooser

var menu = Menu.closed

pub fn open() {
  @menu = if saved_season.next_attempt is none { :chooser } else { :progress }
}

fn go_on() {
  @menu = :closed
  play.start_season_morning()
}

pub view News() {
  <div class="news">
    if saved_season.best is some(best) {
      <p class="best">
        "Your best season is number {best.season}: {best.mornings.with_noun("morning", "mornings")} won, "
        "{best.drunk} drunk."
      </p>
    }
    if saved_season.is_damaged {
      <p class="alarm" role="alert">
        "Your saved season couldn’t be read. Choose Dry season for a new one."
      </p>
    } else if play.was_overtaken {
      <p class="alarm" role="alert">
        "That morning was stopped, since the season changed in another window."
      </p>
    }
  </div>
}

// These are drawn over the title.
pub view Dialogs() {
  if saved_season.season is some(season) and season.has_end_to_show() {
    <SeasonEnd season={season} on.new={@menu = :chooser}/>
  } else if @menu == :chooser {
    <Chooser/>
  } else if @menu == :progress and saved_season.next_attempt is some(attempt) {
    <Progress attempt={attempt}/>
  }
}

view Chooser() {
  var typed = "{1 + Random.below(season_count)}"
  var was_refused = false
  live number = read_season_number(@typed)
  live is_refused = @was_refused and @number is none

  action begin() {
    skip if running

    @was_refused = @number is none
    chosen = @number else return Window.focus("season-number")

    // Another window may begin a season while a question is open, so this looks again after each.
    var given_up = List<SeasonNumber>()
    while saved_season.seasons_in_play().first_where(it => not given_up.has(it.number))
        is some(season) {
      if not await is_given_up(season) { return }
      given_up.push(season.number)
    }

    saved_season.begin(chosen)
    go_on()
  }

  // This leads back to the season in progress, if there is one.
  fn close() {
    saved_season.drop_if_damaged()
    @menu = if saved_season.next_attempt is none { :closed } else { :progress }
  }

  <GameDialog label="Dry season" is_in_season on.close={close()}>
    <form on.submit={begin()}>
      <h2>"Dry season"</h2>
      <p>
        "{season_length}, each leaner than the last. A day uses {daily_use} units, and up to "
        "{full_reserve} more are kept for the next. You have {spelled(first_spare_tries)} spare tries."
      </p>
      <label class="season-number">
        "Season number"
        <input
          id="season-number"
          inputmode="numeric"
          autocomplete="off"
          aria-invalid={@is_refused}
          value={edit @typed}
        />
      </label>
      if @number is some(number) { <Forecasts season={number} morning={1}/> }
      if @is_refused {
        <p class="alarm" role="alert">
          "A season’s number is a whole number from 1 to {season_count}."
        </p>
      }
      <div class="choices">
        <button class="primary" autofocus>"Begin"</button>
        <button type="button" on.click={close()}>"Back"</button>
      </div>
    </form>
  </GameDialog>
}

fn is_given_up(season: Season) -> Bool {
  detail = if season.next_attempt() is none {
    "Its morning may still be open elsewhere, and beginning another season ends it."
  } else {
    "It’s at morning {season.morning} of {morning_count}, and beginning another ends it."
  }

  await dialog.confirm(
    "Give up season {season.number}?",
    detail: detail,
    accept: "Give it up",
    decline: "Keep it",
    is_destructive: true,
  )
}

view Progress(attempt: Attempt) {
  <GameDialog label="Dry season" is_in_season on.close={@menu = :closed}>
    <h2>"Season {attempt.season}"</h2>
    <Outlook attempt={attempt}/>
    <Unsaved/>
    <div class="choices">
      <button class="primary" autofocus on.click={go_on()}>
        "Start morning {attempt.morning}"
      </button>
      <button on.click={@menu = :chooser}>"New season"</button>
      <button on.click={@menu = :closed}>"Back"</button>
    </div>
  </GameDialog>
}
