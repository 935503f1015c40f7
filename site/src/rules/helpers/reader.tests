// A player who goes by the advice's words alone. It shares nothing with `follow_advice`, so that
// it finds a line whose words ask for the wrong keys.
import ../advice { Advice, advise }
import ../beetle { Input }
import ../game { Game }
import ./players { Lateness }

// This player sees nothing but the advice's words, and presses only the keys that they ask for.
pub fn reader(game: Game) -> Input { keys_for(advise(game)) }

pub fn keys_for(advice: Advice) -> Input {
  words = advice.text.lower_ascii()
  var input = Input {}
  if says(words, ["walk right", "run for the burrow", "as you go"]) { input.walk = :forward }
  if says(words, ["walk left"]) { input.walk = :back }
  if says(words, ["raise your rear", "drink what you can"]) { input.lift = :raise }
  if says(words, ["get low", "rear low", "lower your rear"]) { input.lift = :lower }
  input
}

pub fn says(words: Str, phrases: [Str]) -> Bool { phrases.any(phrase => words.contains(phrase)) }

// A line of advice, the wind as it came, the tick of the player's answer, and how long it showed.
pub data Line { advice: Advice, wind: Int, obeyed_at: Int, ticks: Int = 0 }

pub data Reading { game: Game, lines: List<Line> }

// What a player does who's due to answer one line before the line that came ahead of it.
pub type Overlap = skips | keeps_order

// This player obeys each line some ticks after it shows. `lateness` gets the line's number and what
// it says.
pub fn read_late(
  take game: Game,
  overlap: Overlap,
  lateness: fn(Int, Advice) -> Lateness,
) -> Reading {
  var lines = List<Line>()
  while game.outcome() is none {
    advice = advise(game)
    if lines.last()?.advice != advice {
      earliest = if overlap == :keeps_order and lines.last() is some(last) {
        last.obeyed_at
      } else {
        0
      }

      obeyed_at = max(game.tick + lateness(lines.size, advice), earliest)
      lines.push(Line { advice, wind: game.wind(), obeyed_at })
    }

    lines[lines.size - 1].ticks += 1
    obeyed = lines.last_where(line => line.obeyed_at <= game.tick)
    _ = game.advance(obeyed.map(line => keys_for(line.advice)) else Input {})
  }

  Reading { game, lines }
}

pub fn Reading.is_clean_win(self) -> Bool { @game.outcome() == :home and @game.stumbles == 0 }
