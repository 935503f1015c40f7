import ./helpers/players { Gap, drink_while, finish, longest_delay, play_out, play_while }
import ./helpers/reader { keys_for, reader, says }
import ./morning { Morning }

test "the advice gets a slow player home without a stumble" (morning: Morning) {
  game = play_out(morning, longest_delay, follow_advice)
  expect game.outcome() == :home and game.stumbles == 0
}

test "doing only what the advice's words say wins every morning without a stumble" {
  set_time_limit(120s)
  game = play_out(Morning.all[each(0..Morning.all.size)], each(1..=longest_delay), reader)
  expect game.outcome() == :home and game.stumbles == 0
}

test "trying a headstand first, and then doing what the words say, wins Wisps and Gale" {
  var game = Game(each(Morning.wisps, Morning.gale))
  play_while(edit game, Input { lift: :raise }, now => now.tick < 60)
  finish(edit game, 15, reader)
  expect game.outcome() == :home and game.stumbles == 0
}

test "the words win every morning from whatever stance the player has tried first" (
  tilt: Tilt,
  gap: Gap,
) {
  set_time_limit(120s)
  for morning in Morning.all {
    var game = Game(morning)
    play_while(edit game, Input { lift: :raise }, now => now.beetle.tilt < tilt)
    finish(edit game, gap, reader)
    expect game.outcome() == :home and game.stumbles == 0
  }
}

// The route is timed at a flat pace. Only a beetle that's out of time has to drink as it walks.
test "any advice that asks for a walk asks for a flat one, unless it's to drink on the way" {
  for advice in Advice.all.filter(advice => advice != :hurry) {
    input = keys_for(advice)
    expect input.walk == :stay or input.lift == :lower
  }
}

test "a stance is too low, steep enough, good to hold or too steep, according to the wind" {
  // The beetle reaches the second top in a lull. The wind is 44%, which it can take up to 49°.
  (tilt, advice) = each(
    (23, Advice.rise),
    (24, Advice.let_go),
    (43, Advice.let_go),
    (44, Advice.hold),
    (49, Advice.hold),
    (50, Advice.ease),
  )
  var game = Game(:gale)
  play_while(edit game, Input {}, now => now.tick < 75)
  play_while(edit game, flat_walk, now => now.beetle.x < 1130.0)
  play_while(edit game, Input { lift: :raise }, now => now.beetle.tilt < tilt)
  expect game.wind() == 44 and advise(game) == advice
}

test "a beetle that's shut out is told to drink what it can, unless the fog there is gone" {
  // A few more units are caught on the way down to the burrow.
  (units_on_leaving, units) = each((11, 10), (24, 19), (25, 20), (106, 100))
  var game = Game(:wisps)
  play_while(edit game, flat_walk, now => now.beetle.x < now.ridge.crests[4].center + 120.0)
  drink_while(edit game, now => now.ridge.crests[4].water_left() > units_on_leaving)
  play_while(edit game, flat_walk, now => now.seconds_left() > 5)
  expect game.is_at_burrow() and game.ridge.crests[4].water_left() == units
  words = advise(game).text
  if units < 20 {
    expect ["fog here is gone", "beads on your shell", "start over"].all(it => words.contains(it))
  } else {
    expect words == "You’re too thirsty to go in. Drink what you can here!"
  }
}

// The claims about stars and tries name these two lines.
test "only one line speaks of stars, and only one of another try" {
  expect Advice.all.filter(advice => says(advice.text, ["stars", "star ", "star."])) == [:linger]
  expect Advice.all.filter(advice => says(advice.text, ["start over", "try", "again"]))
    == [:fog_gone]
}
