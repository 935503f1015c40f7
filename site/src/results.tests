import test_tabs { css, wait }
import ./helpers/moves { win }
import ./helpers/screen { buttons, figures, is_sun_waiting, readings }
import ./helpers/steps { hold, open_game, open_page, run_home, stand_on_first_crest }
import ./rules/beetle { Input }

with test_tabs

test "README.md's example ends as it says" {
  set_time_limit(120s)
  tab = open_page()
  for key in ["right", "up"] { tab.key_down(key) }
  tab.press("enter")
  wait(50s)
  expect tab.texts(css("dialog :is(h2, p)")) == [
    "Home before the sun",
    "You had 13 seconds to spare, after 1 stumble. The next star takes 119 more units.",
  ]
  expect tab.name_of(css("dialog .stars")) == "1 of 3 stars" and figures(tab)[2] == 731
}

test "drinking enough and getting home wins a star, and leads to the next morning" {
  set_time_limit(120s)
  tab = open_game()
  stand_on_first_crest(tab, 44s)
  expect tab.name_of(css("#water .stars")) == "1 of 3 stars"
  expect readings(tab)[0] == "{figures(tab)[2]} / 850"
  run_home(tab)
  expect tab.is_visible("Home before the sun")
    and tab.name_of(css("dialog .stars")) == "1 of 3 stars"
  expect tab.texts(css("dialog p")) == [
    "You had 2 seconds to spare, after 2 stumbles. The next star takes {850 - figures(tab)[2]} more units.",
  ]
  expect tab.texts(css("dialog dd")) == tab.texts(css("aside dd"))
  tab.click("Next: Sea wind")
  expect readings(tab) == ["0 / 300", "31 cm", "70 s"]
}

test "three stars on Gale are a feast, and with no next morning Enter tries it again" {
  set_time_limit(480s)
  tab = open_page()
  tab.click(css("button", text: "Gale"))
  tab.click("Start")
  win(tab, Game(:gale), 500)
  expect tab.name_of(css("dialog .stars")) == "3 of 3 stars"
  expect tab.texts(css("dialog p")) is [sentence] and sentence.ends_with(" What a feast!")
  expect buttons(tab) == ["Try again", "All mornings"] and tab.is_focused("Try again")
  tab.press("enter")
  expect readings(tab) == ["0 / 350", "46 cm", "80 s"] and is_sun_waiting(tab)
}

test "a thirsty beetle is kept out of the burrow until the sun catches it" {
  set_time_limit(120s)
  tab = open_game()
  hold(tab, "right", 59s)
  expect tab.has_text(css(".advice"), "too thirsty to go in")
    and readings(tab)[1..] == ["0 cm", "1 s"]
  wait(3s)
  expect tab.is_visible("Caught by the sun")
  expect tab.is_visible("The beetle needed {400 - figures(tab)[2]} more units to last the day.")
  expect tab.texts(css("dialog button")) == ["Try again", "All mornings"]
  tab.press("escape")
  expect tab.is_visible("Headstand in the Fog")
}

test "a beetle that stays out too long loses, however much it drank" {
  set_time_limit(120s)
  tab = open_game()
  stand_on_first_crest(tab, 45s)
  expect tab.has_text(css(".advice"), "run for the burrow")
  wait(15s)
  expect tab.is_visible("The beetle drank enough, but was still 21 cm from its burrow.")
  tab.click("Try again")
  expect readings(tab) == ["0 / 400", "23 cm", "60 s"]
}

// Drinks its fill on the first crest, and waits there until this tick before it runs for home.
fn leave_at(tick: Int) -> Game {
  var game = Game(:first_fog)
  while game.outcome() is none {
    is_walking = game.tick < 135 or game.tick >= tick
    is_drinking = 135 <= game.tick < 2400
    _ = game.advance(Input {
      walk: if is_walking { :forward } else { :stay },
      lift: if is_drinking { :raise } else { :lower },
    })
  }

  game
}

test "a beetle that reaches its burrow just as the sun rises isn't told that it was 0 cm short" {
  game = leave_at(2879)
  expect game.outcome() == :sunstruck and game.is_quenched() and game.is_at_burrow()
  expect verdict(game) == "The beetle drank enough and reached its burrow, but a moment too late."
}

test "however close the finish, a verdict has no amount of nothing in it" {
  set_time_limit(120s)
  games = List.filled_by(60, i => leave_at(2850 + i))
  expect games[0].outcome() == :home and not games[59].is_at_burrow()
  for game in games { expect not verdict(game).contains(" 0 ") }
}
