// Telling of a failed save on a small screen, without covering the game.
import test_tabs { BrowserTab }
import ./helpers/layout { expect_game_in_the_clear, expect_to_fit }
import ./helpers/moves { win_first_morning }
import ./helpers/screen { neither_saved, readings }
import ./helpers/steps { hold, open_phone }

with test_tabs

fn tells_of_failed_save(tab: BrowserTab) -> Bool { tab.screen().contains("t be saved") }

test "a win that can't be saved is reported, and the next morning is in the clear" {
  set_time_limit(120s)
  (width, height) = each((568, 320), (390, 800))
  tab = open_phone(width, height)
  tab.set_storage_full(true)
  tab.tap("Start")
  tab.key_down("up")
  hold(tab, "right", 50s)
  expect tab.is_visible("Home before the sun") and tells_of_failed_save(tab)
  expect_to_fit(tab, ".award, dialog h2, dialog p, dialog dl div, dialog button", "dialog")
  tab.resize(width, height)
  tab.tap("Try again")
  expect_game_in_the_clear(tab)
}

test "on whichever screen a save fails, the player is told, and no notice covers the game" {
  set_time_limit(120s)
  screen = each("title", "play", "pause")
  tab = open_phone(568, 320)
  tab.set_storage_full(true)
  if screen != "title" { tab.tap("Start") }
  if screen == "pause" { tab.tap("Pause") }
  expect not tells_of_failed_save(tab)
  tab.press("m")
  expect tells_of_failed_save(tab)
  if screen != "play" {
    tab.press_in(if screen == "title" { "Start" } else { "Resume" }, "enter")
  }

  for (width, height) in [(568, 320), (320, 568), (800, 360), (390, 800), (1280, 800)] {
    tab.resize(width, height)
    expect_game_in_the_clear(tab)
  }
}

test "after a season's win that can't be saved, the next morning is in the clear" {
  set_time_limit(240s)
  tab = open_phone(568, 320)
  tab.set_storage_full(true)
  win_first_morning(tab, 650, is_by_touch: true)
  tab.tap("Start morning 2")
  expect readings(tab)[0] == "0 / 350" and tab.is_visible(neither_saved)
  for (width, height) in [(568, 320), (320, 568), (800, 360), (390, 800), (1280, 800)] {
    tab.resize(width, height)
    expect_game_in_the_clear(tab)
  }
}
