// The title screen, and the dialogs for a pause and for the end of a morning.
import ./game_dialog { GameDialog }
import ./gauges { Stars }
import ./play
import ./rules/game { Game }
import ./rules/morning { Morning }
import ./rules/season { Attempt, morning_count }
import ./saved_records
import ./saved_season
import ./season_menus
import ./shell_panel { Account }

live morning = play.morning

pub view Title() {
  live best = saved_records.records.best(@morning)

  <div class="title">
    <header>
      <h1>"Headstand in the Fog"</h1>
      <p>
        "It hardly ever rains in the Namib, so this beetle drinks the fog. Raise its rear until the "
        "beads roll to its mouth, duck the gusts, and get home before the sun clears the dune."
      </p>
      <season_menus.News/>
    </header>
    <footer>
      <div class="mornings" role="group" aria-label="Mornings">
        for choice in Morning.all {
          <button aria-pressed={choice == @morning} on.click={play.choose(choice)}>
            <span class="label">{choice.title}</span>
            <Stars count={saved_records.records.stars(choice)}/>
          </button>
        }
        <button aria-haspopup="dialog" on.click={season_menus.open()}>
          <span class="label">"Dry season"</span>
          <small>
            if saved_season.next_attempt is some(attempt) {
              "Morning {attempt.morning} of {morning_count}"
            } else {
              "Seven mornings"
            }
          </small>
        </button>
      </div>
      <p class="forecast">
        "{@morning.forecast()} Drink {@morning.thirst} units and be home in {@morning.seconds} seconds."
        if @best > 0 { " Your best is {@best}." }
      </p>
      <button class="primary start" autofocus on.click={play.start(@morning)}>"Start"</button>
      <p class="keys">
        <kbd>"←"</kbd><kbd>"→"</kbd>" walk"<kbd>"↑"</kbd><kbd>"↓"</kbd>" tilt"<kbd>"P"</kbd>" pause"
      </p>
    </footer>
  </div>
}

pub view Paused() {
  <GameDialog label="Paused" on.close={play.resume()}>
    <h2>"Paused"</h2>
    <p>"The sun will wait."</p>
    if play.game.attempt() is some(attempt) {
      <p class="cost">{cost_of_giving_up(attempt)}</p>
      <saved_season.Unsaved/>
    }
    <div class="choices">
      <button class="primary" autofocus on.click={play.resume()}>"Resume"</button>
      <button on.click={play.start_over()}>"Start over"</button>
      <button on.click={play.show_title()}>
        if play.game.attempt() is none { "All mornings" } else { "Quit" }
      </button>
    </div>
  </GameDialog>
}

fn cost_of_giving_up(attempt: Attempt) -> Text {
  if play.is_waiting {
    return "Starting over or quitting is free until your first move."
  }

  match attempt.spare_tries {
    0 => "You have no spare tries, so giving up ends the season, whether you start over or quit."
    1 => "Starting over or quitting spends your last spare try."
    else => "Starting over or quitting spends one of your {attempt.spare_tries} spare tries."
  }
}

pub view Ending() {
  live is_home = play.game.outcome() == :home
  live next = if @is_home { @morning.next() } else { none }

  <GameDialog label="The morning is over" needs_answer on.close={play.show_title()}>
    if @is_home {
      <div class="award"><Stars count={play.game.stars()}/></div>
    }
    <h2>
      if @is_home { "Home before the sun" } else { "Caught by the sun" }
    </h2>
    <p>{verdict(play.game)}</p>
    if @is_home and saved_records.has_failed {
      <p class="alarm" role="alert">"This result couldn’t be saved on this device."</p>
    }
    <Account shell={play.game.shell}/>
    <div class="choices">
      if @next is some(next) {
        <button class="primary" on.click={play.start(next)}>"Next: {next.title}"</button>
      }
      <button class.primary={@next is none} on.click={play.start(@morning)}>"Try again"</button>
      <button on.click={play.show_title()}>"All mornings"</button>
    </div>
  </GameDialog>
}

pub fn verdict(game: Game) -> Text {
  shortfall = game.goal() - game.shell.drunk
  more = shortfall.with_noun("more unit", "more units")
  if not game.is_quenched() { return "The beetle needed {more} to last the day." }
  if not game.is_at_burrow() {
    return "The beetle drank enough, but was still {game.centimeters_left()} cm from its burrow."
  }

  if game.outcome() != :home {
    return "The beetle drank enough and reached its burrow, but a moment too late."
  }

  spare = game.seconds_left().with_noun("second", "seconds")
  stumbles = game.stumbles.with_noun("stumble", "stumbles")
  outlook = if shortfall > 0 { "The next star takes {more}." } else { "What a feast!" }
  "You had {spare} to spare, after {stumbles}. {outlook}"
}
