// The dialog for the end of a season's morning.
import widgets/dialog
import ./keys
import ./menus { verdict }
import ./play
import ./rules/reserve { Win, daily_use }
import ./rules/season { Attempt }
import ./saved_season
import ./season_menus { Outlook }

pub view MorningResult(attempt: Attempt) {
  live is_home = play.game.outcome() == :home

  <dialog.AlertDialog
    class="season"
    aria-label="The morning is over"
    on.close={play.show_title(play.morning)}
    on.keydown={keys.press(event)}
  >
    <div class="sheet">
      if @is_home {
        <h2>"Home before the sun"</h2>
        <Sum win={Win { old_reserve: attempt.reserve, drunk: play.game.shell.drunk }}/>
      } else {
        <h2>"Caught by the sun"</h2>
        <p>
          {verdict(play.game)}
          if attempt.spare_tries > 0 {
            " That spends a spare try."
          } else {
            " That ends the season."
          }
        </p>
      }
      if saved_season.next_attempt is some(next) {
        <Outlook attempt={next}/>
        <div class="choices">
          <button class="primary" on.click={play.start_season_morning()}>
            if @is_home { "Start morning {next.morning}" } else { "Try again" }
          </button>
          <button on.click={play.show_title(play.morning)}>"Back to the title"</button>
        </div>
      } else {
        <div class="choices">
          <button class="primary" on.click={play.show_title(play.morning)}>
            "See how the season went"
          </button>
        </div>
      }
    </div>
  </dialog.AlertDialog>
}

// How the new reserve comes about.
view Sum(win: Win) {
  <dl class="sum">
    <div><dt>"Old reserve"</dt><dd>"{win.old_reserve}"</dd></div>
    <div><dt>"Drunk"</dt><dd>"+ {win.drunk}"</dd></div>
    <div><dt>"Used today"</dt><dd>"− {daily_use}"</dd></div>
    <div><dt>"Overflowed"</dt><dd>"− {win.overflow()}"</dd></div>
    <div class="answer"><dt>"New reserve"</dt><dd>"= {win.reserve()}"</dd></div>
  </dl>
}
