// The title screen, and the dialog for a pause.
import ./game_dialog { GameDialog }
import ./gauges { Stars }
import ./play
import ./rules/morning { Morning }
import ./rules/season { Attempt, morning_count }
import ./saved_records
import ./saved_season
import ./season_menus
import ./words { season_length }

live morning = play.morning

pub view Title() {
  live best = saved_records.records.best(@morning)

  <div class="title">
    <header>
      <h1>"Headstand in the Fog"</h1>
      <p>
        "It hardly ever rains in the Namib, so this beetle drinks the fog. Raise its rear until the "
        "beads roll to its mouth, duck the gusts, and get home before the sun clears the dune."
      </p>
      <season_menus.News/>
    </header>
    <footer>
      <div class="mornings" role="group" aria-label="Mornings">
        for choice in Morning.all {
          <button aria-pressed={choice == @morning} on.click={play.choose(choice)}>
            <span class="label">{choice.title}</span>
            <Stars count={saved_records.records.stars(choice)}/>
          </button>
        }
        <button aria-haspopup="dialog" on.click={season_menus.open()}>
          <span class="label">"Dry season"</span>
          <small>
            if saved_season.next_attempt is some(attempt) {
              "Morning {attempt.morning} of {morning_count}"
            } else {
              {season_length}
            }
          </small>
        </button>
      </div>
      <p class="forecast">
        "{@morning.forecast()} Drink {@morning.thirst} units and be home in {@morning.seconds} seconds."
        if @best > 0 { " Your best is {@best}." }
      </p>
      <button class="primary start" autofocus on.click={play.start(@morning)}>"Start"</button>
      <p class="keys">
        <kbd>"←"</kbd><kbd>"→"</kbd>" walk"<kbd>"↑"</kbd><kbd>"↓"</kbd>" tilt"<kbd>"P"</kbd>" pause"
      </p>
    </footer>
  </div>
}

pub view Paused() {
  <GameDialog label="Paused" on.close={play.resume()}>
    <h2>"Paused"</h2>
    <p>"The sun will wait."</p>
    if play.game.attempt() is some(attempt) {
      <p class="cost">{cost_of_giving_up(attempt)}</p>
      <saved_season.Unsaved/>
    }
    <div class="choices">
      <button class="primary" autofocus on.click={play.resume()}>"Resume"</button>
      <button on.click={play.start_over()}>"Start over"</button>
      <button on.click={play.show_title()}>
        if play.game.attempt() is none { "All mornings" } else { "Quit" }
      </button>
    </div>
  </GameDialog>
}

fn cost_of_giving_up(attempt: Attempt) -> Text {
  if play.is_waiting {
    return "Starting over or quitting is free until your first move."
  }

  match attempt.spare_tries {
    0 => "You have no spare tries, so giving up ends the season, whether you start over or quit."
    1 => "Starting over or quitting spends your last spare try."
    else => "Starting over or quitting spends one of your {attempt.spare_tries} spare tries."
  }
}
