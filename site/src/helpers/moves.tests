// Playing a morning in the page.
import test_tabs { BrowserTab, wait }
import ../rules/advice { follow_advice }
import ../rules/beetle { Input, flat_walk }
import ../rules/game { Game }
import ../rules/helpers/seasons { season_game }
import ./steps { begin_season }

table Control | key: Str | pad: Str {
  back        | "left"   | "Walk back"
  forward     | "right"  | "Walk on"
  lower       | "down"   | "Lower rear"
  raise       | "up"     | "Raise rear"
}

fn controls_for(input: Input) -> List<Control> {
  var controls = List<Control>()
  if input.walk != :stay {
    controls.push(if input.walk == :back { :back } else { :forward })
  }

  if input.lift != :hold {
    controls.push(if input.lift == :lower { :lower } else { :raise })
  }

  controls
}

// The tests' page draws four frames a second, and the game takes this many ticks in each.
const frame = 250ms
const ticks_per_frame = 15

fn play_frame(edit game: Game, input: Input) {
  for _ in 0..ticks_per_frame { _ = game.advance(input) }
}

// A morning's closing scene plays for a second and a half before its result is shown.
pub fn wait_for_result() { wait(2s) }

// Wins a game that's waiting for its first move, and waits for its result.
pub fn win(tab: BrowserTab, game: Game, drunk: Int) {
  drink_exactly(tab, game, drunk)
  wait_for_result()
  expect tab.is_visible("Home before the sun")
}

// Goes from the title to the result of season 42's first morning.
pub fn win_first_morning(tab: BrowserTab, drunk: Int, is_by_touch: Bool = false) {
  begin_season(tab, "42", is_by_touch: is_by_touch)
  win(tab, season_game(1, 0), drunk)
}

// Plays the advice's next move in the rules' own game, and holds its pads for as many frames.
pub fn follow_advice_by_touch(tab: BrowserTab, edit game: Game) {
  input = follow_advice(game)
  var frames = 0
  while game.outcome() is none and follow_advice(game) == input {
    play_frame(edit game, input)
    frames += 1
  }

  controls = controls_for(input)
  for i, control in controls { tab.finger_down(control.pad, 20.0, 20.0, finger: i + 1) }
  wait(frame * frames)
  for i in 0..controls.size { tab.finger_up(finger: i + 1) }
}

// Plays a morning to its closing scene, with exactly so much drunk. The beetle follows the advice
// until it has nearly that, and then goes home, or else crouches until the sun catches it.
pub fn drink_exactly(tab: BrowserTab, game: Game, drunk: Int, goes_home: Bool = true) {
  last_move = if goes_home { flat_walk } else { Input { lift: :lower } }
  var held = List<Control>()
  for input in find_moves(game, drunk, last_move) + [Input {}] {
    wanted = controls_for(input)
    for control in held.filter(it => not wanted.has(it)) { tab.key_up(control.key) }
    for control in wanted.filter(it => not held.has(it)) { tab.key_down(control.key) }
    held = wanted
    wait(frame)
  }
}

// Each move lasts a frame. Ducking for a while changes how the beads merge, and so the amount.
fn find_moves(start: Game, drunk: Int, last_move: Input) -> List<Input> {
  for variant in 0..400 {
    (duck_at, duck_frames) = (variant % 80, 2 + 3 * (variant / 80))
    var game = copy start, moves = List<Input>()
    while game.outcome() is none and game.shell.drunk <= drunk {
      if game.shell.drunk > drunk - 60 {
        var ending = copy game, all_moves = copy moves
        while ending.outcome() is none {
          play_frame(edit ending, last_move)
          all_moves.push(last_move)
        }

        is_as_planned = (ending.outcome() == :home) == (last_move == flat_walk)
        if ending.shell.drunk == drunk and is_as_planned { return all_moves }
      }

      input = if 0 <= moves.size - duck_at < duck_frames {
        Input { lift: :lower }
      } else {
        follow_advice(game)
      }

      play_frame(edit game, input)
      moves.push(input)
    }
  }

  panic("no moves drink exactly {drunk}")
}
