// The dialog for the end of a morning.
import ./game_dialog { GameDialog }
import ./gauges { Stars }
import ./play
import ./rules/game { Game }
import ./saved_records
import ./shell_panel { Account }

pub live is_home = play.game.outcome() == :home

// What every result begins with, in a season or out of one.
pub view Result(children: view(), ...GameDialog) {
  live is_in_season = play.game.attempt() is not none

  <GameDialog
    label="The morning is over"
    needs_answer
    is_in_season={@is_in_season}
    on.close={play.show_title()}
    ...
  >
    if @is_home and not @is_in_season {
      <div class="award"><Stars count={play.game.stars()}/></div>
    }
    <h2>
      if @is_home { "Home before the sun" } else { "Caught by the sun" }
    </h2>
    children()
  </GameDialog>
}

// The result of one of the five mornings.
pub view Ending() {
  live next = if @is_home { play.morning.next() } else { none }

  <Result>
    <p>{verdict(play.game)}</p>
    if @is_home and saved_records.has_failed {
      <p class="alarm" role="alert">"This result couldn’t be saved on this device."</p>
    }
    <Account shell={play.game.shell}/>
    <div class="choices">
      if @next is some(next) {
        <button class="primary" on.click={play.start(next)}>"Next: {next.title}"</button>
      }
      <button class.primary={@next is none} on.click={play.start(play.morning)}>"Try again"</button>
      <button on.click={play.show_title()}>"All mornings"</button>
    </div>
  </Result>
}

pub fn verdict(game: Game) -> Text {
  shortfall = game.goal() - game.shell.drunk
  more = shortfall.with_noun("more unit", "more units")
  if not game.is_quenched() { return "The beetle needed {more} to last the day." }
  if not game.is_at_burrow() {
    return "The beetle drank enough, but was still {game.centimeters_left()} cm from its burrow."
  }

  if game.outcome() != :home {
    return "The beetle drank enough and reached its burrow, but a moment too late."
  }

  spare = game.seconds_left().with_noun("second", "seconds")
  stumbles = game.stumbles.with_noun("stumble", "stumbles")
  outlook = if shortfall > 0 { "The next star takes {more}." } else { "What a feast!" }
  "You had {spare} to spare, after {stumbles}. {outlook}"
}
