// Steps that the page tests share.
import json
import test_tabs { BrowserTab, css, open_tab, wait }
import ./rules/advice { follow_advice }
import ./rules/beetle { Input, flat_walk }
import ./rules/game { Game }
import ./rules/season { Season }

// At four frames a second, a whole morning is quick to play.
pub fn open_page() -> BrowserTab {
  tab = open_tab("/")
  tab.set_frame_rate(4)
  tab
}

pub fn open_game() -> BrowserTab {
  tab = open_page()
  tab.click("Start")
  tab
}

// Lowering a rear that's already flat starts the morning, and does nothing else.
pub fn start_clock(tab: BrowserTab) { tab.press("down") }

pub fn is_sun_waiting(tab: BrowserTab) -> Bool {
  tab.is_visible("The sun is waiting for your first move.")
}

pub fn hold(tab: BrowserTab, key: Str, time: Duration) {
  tab.key_down(key)
  wait(time)
  tab.key_up(key)
}

pub fn stand_on_first_crest(tab: BrowserTab, time: Duration) {
  hold(tab, "right", 2250ms)
  hold(tab, "up", time)
}

pub fn run_home(tab: BrowserTab) {
  hold(tab, "down", 500ms)
  hold(tab, "right", 15s)
}

pub fn has_tilt(tab: BrowserTab, degrees: Int) -> Bool {
  tab.name_of(css("#scene")) == "A beetle on a dune, with its rear raised {degrees}°"
}

// The water, the way to the burrow and the time to sunrise.
pub fn readings(tab: BrowserTab) -> List<Text> { tab.texts(css(".gauge strong")) }

// The units caught, and those on the shell, drunk, spilled and evaporated.
pub fn figures(tab: BrowserTab) -> List<Int> {
  tab.texts(css("aside dd")).map(text => text.to_int() else panic("{text} isn't a number"))
}

pub fn buttons(tab: BrowserTab) -> List<Text> { tab.texts(css("dialog button")) }

pub fn open_season_menu(tab: BrowserTab) { tab.click(css("button", showing: "Dry season")) }

pub fn begin_season(tab: BrowserTab, number: Str) {
  open_season_menu(tab)
  tab.type("Season number", number)
  tab.click("Begin")
}

pub fn load_season(tab: BrowserTab, season: Season) {
  tab.store(:local, "season", json.encode(season))
  tab.reload()
}

// Goes from the title to the season's next morning.
pub fn go_on_with_season(tab: BrowserTab) {
  open_season_menu(tab)
  tab.click(css("dialog .primary"))
}

// The morning's number and the spare tries.
pub fn standing(tab: BrowserTab) -> List<Text> { tab.texts(css(".standing span")) }

// Plays a morning to its closing scene, with exactly so much drunk. The beetle follows the advice
// until it has nearly that, and then goes home, or else crouches until the sun catches it.
pub fn drink_exactly(tab: BrowserTab, game: Game, drunk: Int, goes_home: Bool = true) {
  last_move = if goes_home { flat_walk } else { Input { lift: :lower } }
  var keys = List<Text>()
  for input in find_moves(game, drunk, last_move) + [Input {}] {
    wanted = keys_for(input)
    for key in keys.filter(key => not wanted.has(key)) { tab.key_up(key) }
    for key in wanted.filter(key => not keys.has(key)) { tab.key_down(key) }
    keys = wanted
    wait(250ms)
  }
}

fn keys_for(input: Input) -> List<Text> {
  var keys = List<Text>()
  if input.walk != :stay {
    keys.push(if input.walk == :back { "left" } else { "right" })
  }

  if input.lift != :hold {
    keys.push(if input.lift == :lower { "down" } else { "up" })
  }

  keys
}

// Each move lasts a frame. Ducking for a while changes how the beads merge, and so the amount.
fn find_moves(start: Game, drunk: Int, last_move: Input) -> List<Input> {
  for variant in 0..400 {
    (duck_at, duck_frames) = (variant % 80, 2 + 3 * (variant / 80))
    var game = copy start, moves = List<Input>()
    while game.outcome() is none and game.shell.drunk <= drunk {
      if game.shell.drunk > drunk - 60 {
        var ending = copy game, all_moves = copy moves
        while ending.outcome() is none { make_move(edit ending, edit all_moves, last_move) }
        is_as_planned = (ending.outcome() == :home) == (last_move == flat_walk)
        if ending.shell.drunk == drunk and is_as_planned { return all_moves }
      }

      input = if 0 <= moves.size - duck_at < duck_frames {
        Input { lift: :lower }
      } else {
        follow_advice(game)
      }

      make_move(edit game, edit moves, input)
    }
  }

  panic("no moves drink exactly {drunk}")
}

fn make_move(edit game: Game, edit moves: List<Input>, input: Input) {
  for _ in 0..15 { _ = game.advance(input) }
  moves.push(input)
}
