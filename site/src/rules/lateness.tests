// The advice wins for a player who obeys it late.
import random
import ./advice { Advice }
import ./beetle { Input, flat_walk }
import ./game { Game }
import ./helpers/players { longest_delay, play_while, slow_reaction }
import ./helpers/reader { Overlap, Reading, keys_for, read_late }
import ./morning { Morning }

// The lines that showed for under 0.3 seconds.
fn brief_lines(reading: Reading) -> Int { reading.lines.count(line => line.ticks < 18) }

test "a player who's 0.1, 0.2, 0.3 or 0.4 seconds late wins Gale, and sees few brief lines" {
  ticks = each(6, 12, 18, slow_reaction)
  reading = read_late(Game(:gale), :skips, (_, _) => ticks)
  expect reading.is_clean_win()
  expect brief_lines(reading) <= 5
}

test "the words win each morning with the same water as ever, answered at once or late" {
  (ticks, amounts) =
    each((0, [656, 373, 456, 465, 437]), (slow_reaction, [645, 419, 505, 501, 384]))
  for i, morning in Morning.all {
    reading = read_late(Game(morning), :keeps_order, (line, _) => if line == 0 { 0 } else { ticks })
    expect reading.is_clean_win() and reading.game.shell.drunk == amounts[i]
  }
}

// Whether the player was told to tilt twice running, in much the same wind.
fn was_unsettled(reading: Reading) -> Bool {
  orders = reading.lines.filter(line => keys_for(line.advice) != Input {})
  any i in 1..orders.size {
    pair = orders[i - 1..i + 1]
    pair.all(line => line.advice is :rise | :ease) and (pair[0].wind - pair[1].wind).abs() < 10
  }
}

test "at every lateness up to 0.4 seconds, the words win, and from 0.1 they're steady too" {
  set_time_limit(120s)
  ticks = each(0..=longest_delay)

  // The sun waits for the first move, but that may not be the one that the advice asks for.
  first_ticks = each(0, ticks)
  for morning in Morning.all {
    reading =
      read_late(Game(morning), :skips, (line, _) => if line == 0 { first_ticks } else { ticks })
    expect reading.is_clean_win()
    if ticks >= 6 {
      expect brief_lines(reading) <= 5 and not was_unsettled(reading)
    }
  }
}

test "the words win for a player whose lateness varies from line to line" (seed: Int) {
  set_time_limit(120s)
  var rng = random.new(seed)
  for morning in Morning.all {
    expect read_late(Game(morning), :skips, (_, _) => rng.between(0, slow_reaction)).is_clean_win()
  }
}

test "being late for \"Raise your rear\" and quicker for the rest still wins" {
  (morning, slow_lines, slow, quick) = each(
    (Morning.thin_crust, [Advice.rise].list(), slow_reaction, 0),
    (Morning.thin_crust, [Advice.rise].list(), 18, 0),
    (Morning.thin_crust, [Advice.rise, :duck].list(), slow_reaction, 6),
    (Morning.gale, [Advice.rise, :move_on].list(), slow_reaction, 0),
  )
  reading = read_late(Game(morning), :keeps_order, (line, advice) => {
    if line == 0 { 0 } else if slow_lines.has(advice) { slow } else { quick }
  })

  expect reading.game.shell.drunk >= morning.thirst
  expect reading.is_clean_win()
}

type Kind = raising | ducking | leaving | climbing | stopping | easing | other

table kind_of(advice: Advice) -> Kind {
  :rise                                  => :raising
  :duck                                  => :ducking
  :move_on or :dry_go_on or :dry_go_back => :leaving
  :climb                                 => :climbing
  :let_go or :hold                       => :stopping
  :ease                                  => :easing
  else                                   => :other
}

test "the words win, whichever kinds of line are answered at once and whichever 0.4 seconds late" {
  set_time_limit(120s)
  overlap = each(Overlap.keeps_order, Overlap.skips)

  // This has a bit for each kind.
  slow_kinds = each(0..128)
  for morning in Morning.all {
    reading = read_late(Game(morning), overlap, (line, advice) => {
      if line > 0 and (slow_kinds >> Int(kind_of(advice))) & 1 == 1 { slow_reaction } else { 0 }
    })

    expect reading.is_clean_win()
  }
}

// Lateness that's drawn evenly averages out, so this draws a habit for each kind, and then lapses.
test "the words win for a player who has a lateness for each kind, but doesn't keep to it" (
  seed: Int,
  overlap: Overlap,
) {
  set_time_limit(120s)
  var rng = random.new(seed)
  habits = List.filled_by(
    Kind.all.size,
    _ => [0, slow_reaction, rng.between(0, slow_reaction)][rng.below(3)],
  )
  for morning in Morning.all {
    reading = read_late(Game(morning), overlap, (_, advice) => {
      if rng.chance(0.8) { habits[Int(kind_of(advice))] } else { slow_reaction * rng.below(2) }
    })

    expect reading.is_clean_win()
  }
}

// The quickest player stops lowest, and so has the least water to spare.
test "the words win Gale for a player who's a tick late at most" {
  var rng = random.new(each(0..20))
  expect read_late(Game(:gale), :skips, (_, _) => rng.between(0, 1)).is_clean_win()
}

test "turning back from the burrow within 3 seconds wins the first two mornings for a late player" (
  seed: Int,
  overlap: Overlap,
) {
  set_time_limit(120s)
  var rng = random.new(seed)
  habits = List.filled_by(Kind.all.size, _ => slow_reaction * rng.below(2))
  for morning in [Morning.first_fog, :sea_wind] {
    var game = Game(morning)
    play_while(edit game, flat_walk, now => not now.is_at_burrow())
    for _ in 0..rng.between(0, 180) { _ = game.advance(flat_walk) }
    reading = read_late(game, overlap, (_, advice) => habits[Int(kind_of(advice))])
    expect reading.game.outcome() == :home
  }
}
