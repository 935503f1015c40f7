// The dialogs for the end of a season's morning, and of the season.
import fields
import extra/data_table
import ./game_dialog { GameDialog }
import ./outlook { Outlook }
import ./play
import ./results { Result, verdict }
import ./rules/reserve { Win, daily_use }
import ./rules/season { Attempt, Season, morning_count }
import ./saved_season { Unsaved }
import ./words { spare_tries }

pub view MorningResult(attempt: Attempt) {
  <Result class.replay-offer={play.can_replay()}>
    if results.is_home {
      <Sum win={Win { old_reserve: attempt.reserve, drunk: play.game.shell.drunk }}/>
    } else {
      <p>
        {verdict(play.game)}
        if attempt.spare_tries > 0 { " That spends a spare try." } else { " That ends the season." }
      </p>
    }
    <Unsaved/>
    if saved_season.next_attempt is some(next) {
      <Outlook attempt={next}/>
      <div class="choices">
        <button class="primary" on.click={play.start_season_morning()}>
          if results.is_home { "Start morning {next.morning}" } else { "Try again" }
        </button>
        if play.can_replay() {
          <button aria-haspopup="dialog" on.click={play.ask_to_replay()}>"Play it again"</button>
        }
        <button on.click={play.show_title()}>"Back to the title"</button>
      </div>
    } else {
      <div class="choices">
        <button class="primary" on.click={play.show_title()}>"See how the season went"</button>
      </div>
    }
  </Result>
}

// This isn't dialog.confirm, which wouldn't hear M or a control that's held ready.
pub view ReplayQuestion(attempt: Attempt) {
  <GameDialog
    class="replay-question"
    label="Play morning {attempt.morning} again?"
    needs_answer
    is_in_season
    on.close={play.keep_win()}
    on.keydown={
      // The Enter that opened this mustn't answer it by being held.
      if event.key == "Enter" and event.repeat { event.prevent_default() }
    }
  >
    <h2>"Play morning {attempt.morning} again?"</h2>
    <p>
      "This gives up the win and spends a spare try. The new win stands even if it’s less than "
      "the {play.game.shell.drunk} that you drank."
    </p>
    <p class="cost">
      if attempt.spare_tries > 1 {
        "You’ll have {spare_tries(attempt.spare_tries - 1)} left."
      } else {
        "It’s your last, so losing or giving up would then end the season."
      }
    </p>
    <Unsaved/>
    <div class="choices">
      <button class="primary" autofocus on.click={play.keep_win()}>"Keep the win"</button>
      <button on.click={play.replay()}>"Spend a try"</button>
    </div>
  </GameDialog>
}

// How the new reserve comes about.
view Sum(win: Win) {
  <dl class="figures sum">
    <div><dt>"Old reserve"</dt><dd>"{win.old_reserve}"</dd></div>
    <div><dt>"Drunk"</dt><dd>"+ {win.drunk}"</dd></div>
    <div><dt>"Used today"</dt><dd>"− {daily_use}"</dd></div>
    <div><dt>"Overflowed"</dt><dd>"− {win.overflow()}"</dd></div>
    <div class="new-reserve"><dt>"New reserve"</dt><dd>"= {win.reserve()}"</dd></div>
  </dl>
}

pub data Row { morning: Int, drunk: Int, reserve: Int }
pub Row is fields.Fields

pub view SeasonEnd(season: Season, on.new) {
  live totals = season.totals()
  live rows = List.filled_by(season.wins.size, i => Row {
    morning: i + 1,
    drunk: season.wins[i].drunk,
    reserve: season.wins[i].reserve(),
  })

  live columns = [
    data_table.column("morning", "Morning", sortable: false),
    data_table.column("drunk", "Drunk", sortable: false, numeric: true),
    data_table.column("reserve", "Reserve", sortable: false, numeric: true),
  ]
  live table = data_table.table(@rows, row => "{row.morning}", @columns)

  <GameDialog
    class="end"
    label="The season is over"
    needs_answer
    is_in_season
    on.close={saved_season.see_end()}
  >
    // The end is shown only once, so a stray Enter mustn't find a button.
    <header tabindex="-1" autofocus>
      <h2>
        if season.is_survived() { "Season survived" } else { "The season is over" }
      </h2>
      <p>"You won {season.wins.size} of {morning_count} mornings in season {season.number}."</p>
      <Unsaved/>
    </header>
    if not season.wins.is_empty() {
      <div class="wins">
        <data_table.Table table={@table} label="Mornings won" cards={false}/>
      </div>
    }
    <dl class="figures totals">
      <div><dt>"Drunk"</dt><dd>"{@totals.drunk}"</dd></div>
      <div><dt>"Used"</dt><dd>"{@totals.used}"</dd></div>
      <div><dt>"Overflowed"</dt><dd>"{@totals.overflowed}"</dd></div>
      <div><dt>"In reserve"</dt><dd>"{@totals.reserve}"</dd></div>
    </dl>
    <div class="choices">
      <button
        class="primary"
        on.click={
          on.new()
          saved_season.see_end()
        }
      >
        "New season"
      </button>
      <button on.click={saved_season.see_end()}>"Back to the title"</button>
    </div>
  </GameDialog>
}
