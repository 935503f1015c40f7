// Playing a morning in the page.
import test_tabs { BrowserTab, wait }
import ../rules/advice { follow_advice }
import ../rules/beetle { Input, flat_walk }
import ../rules/game { Game }

// Plays a morning to its closing scene, with exactly so much drunk. The beetle follows the advice
// until it has nearly that, and then goes home, or else crouches until the sun catches it.
pub fn drink_exactly(tab: BrowserTab, game: Game, drunk: Int, goes_home: Bool = true) {
  last_move = if goes_home { flat_walk } else { Input { lift: :lower } }
  var keys = List<Text>()
  for input in find_moves(game, drunk, last_move) + [Input {}] {
    wanted = keys_for(input)
    for key in keys.filter(key => not wanted.has(key)) { tab.key_up(key) }
    for key in wanted.filter(key => not keys.has(key)) { tab.key_down(key) }
    keys = wanted
    wait(250ms)
  }
}

fn keys_for(input: Input) -> List<Text> {
  var keys = List<Text>()
  if input.walk != :stay {
    keys.push(if input.walk == :back { "left" } else { "right" })
  }

  if input.lift != :hold {
    keys.push(if input.lift == :lower { "down" } else { "up" })
  }

  keys
}

// Each move lasts a frame. Ducking for a while changes how the beads merge, and so the amount.
fn find_moves(start: Game, drunk: Int, last_move: Input) -> List<Input> {
  for variant in 0..400 {
    (duck_at, duck_frames) = (variant % 80, 2 + 3 * (variant / 80))
    var game = copy start, moves = List<Input>()
    while game.outcome() is none and game.shell.drunk <= drunk {
      if game.shell.drunk > drunk - 60 {
        var ending = copy game, all_moves = copy moves
        while ending.outcome() is none { make_move(edit ending, edit all_moves, last_move) }
        is_as_planned = (ending.outcome() == :home) == (last_move == flat_walk)
        if ending.shell.drunk == drunk and is_as_planned { return all_moves }
      }

      input = if 0 <= moves.size - duck_at < duck_frames {
        Input { lift: :lower }
      } else {
        follow_advice(game)
      }

      make_move(edit game, edit moves, input)
    }
  }

  panic("no moves drink exactly {drunk}")
}

fn make_move(edit game: Game, edit moves: List<Input>, input: Input) {
  for _ in 0..15 { _ = game.advance(input) }
  moves.push(input)
}
