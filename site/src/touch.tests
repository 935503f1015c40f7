// Playing with fingers.
import test_tabs { BrowserTab, css, wait }
import ./helpers/layout { expect_dialog_to_fit, expect_game_to_fit, expect_to_fit }
import ./helpers/moves { follow_advice_by_touch, wait_for_result }
import ./helpers/screen { has_tilt, is_paused, is_sound_on, readings, standing }
import ./helpers/steps { dry_season, open_phone }
import ./rules/game { Game }
import ./rules/helpers/seasons { season_game }

with test_tabs

test "a morning can be won by touch alone, and each screen fits a phone either way up" {
  set_time_limit(240s)
  tab = open_phone(390, 800)
  tab.tap("Start")
  expect_game_to_fit(tab)
  tab.tap("Pause")
  expect_to_fit(tab, "dialog h2, dialog button", "dialog")
  tab.tap("Start over")

  // The gauges are at their widest once the water has four digits.
  var game = Game(:first_fog)
  while game.outcome() is none and game.shell.drunk < 1000 {
    follow_advice_by_touch(tab, edit game)
  }

  expect game.shell.drunk >= 1000 and readings(tab)[0] == "{game.shell.drunk} / 1100"
  expect_game_to_fit(tab)
  while game.outcome() is none { follow_advice_by_touch(tab, edit game) }
  wait_for_result()
  expect tab.is_visible("Home before the sun")
  expect_to_fit(tab, ".award, dialog h2, dialog p, dialog dl div, dialog button", "dialog")
  tab.tap("Next: Sea wind")
  expect readings(tab) == ["0 / 300", "31 cm", "70 s"] and tab.count(css(".held")) == 0
}

test "a season can be begun, won and lost by touch alone, and each screen fits a phone" {
  set_time_limit(480s)
  tab = open_phone(320, 568)
  tab.set_storage_full(true)
  tab.tap(dry_season)
  tab.type("Season number", "abc")
  tab.tap("Begin")
  expect_dialog_to_fit(tab)
  tab.type("Season number", "42")
  expect_dialog_to_fit(tab)
  tab.tap("Begin")
  expect_game_to_fit(tab)
  var game = season_game(1, 0)
  while game.outcome() is none and game.shell.drunk < 1000 {
    follow_advice_by_touch(tab, edit game)
  }

  expect game.shell.drunk >= 1000 and readings(tab)[0] == "{game.shell.drunk} / 800"
  expect_game_to_fit(tab)
  tab.tap("Pause")
  expect_dialog_to_fit(tab)
  tab.tap("Resume")
  while game.outcome() is none { follow_advice_by_touch(tab, edit game) }
  wait_for_result()
  expect tab.is_visible("Home before the sun")
  expect_dialog_to_fit(tab)
  tab.tap("Back to the title")
  tab.tap(dry_season)
  expect_dialog_to_fit(tab)
  tab.tap("Start morning 2")
  tab.tap("Lower rear")
  wait(76s)
  expect tab.is_visible("Caught by the sun")
  expect_dialog_to_fit(tab)
  tab.tap("Try again")
  expect standing(tab) == ["Morning 2 of 7", "2 spare tries"]
}

fn tap_with_second_finger(tab: BrowserTab, button: Str) {
  tab.finger_down(button, 20.0, 20.0, finger: 2)
  tab.finger_up(finger: 2)
}

test "a second finger can tap Sound and Pause while a pad is held" {
  tab = open_phone(390, 800)
  tab.tap("Start")
  tab.finger_down("Raise rear", 20.0, 20.0)
  wait(250ms)
  tap_with_second_finger(tab, "Sound")
  wait(250ms)
  expect not is_sound_on(tab) and has_tilt(tab, 30)
  tap_with_second_finger(tab, "Pause")
  expect is_paused(tab)
  tab.finger_up()
  wait(1s)
  expect is_paused(tab) and not is_sound_on(tab) and has_tilt(tab, 30)
}

// The ways to press a button, by what a finger on a pad does meanwhile.
type Press = mouse | key | lone_finger | pad_throughout | pad_lifted_first | pad_joining

fn press_button(tab: BrowserTab, button: Str, how: Press) {
  if how == :mouse { return tab.click(button) }
  if how == :key { return tab.press_in(button, "enter") }
  if how is :pad_throughout | :pad_lifted_first { tab.finger_down("Walk on", 20.0, 20.0) }
  tab.finger_down(button, 20.0, 20.0, finger: 2)
  if how == :pad_joining { tab.finger_down("Walk on", 20.0, 20.0) }
  if how == :pad_lifted_first { tab.finger_up() }

  // A thumb on a pad is never quite still.
  if how is :pad_throughout | :pad_joining { tab.finger_move("Walk on", 45.0, 45.0) }
  tab.finger_up(finger: 2)
  if how is :pad_throughout | :pad_joining { tab.finger_up() }
}

test "every button beside the gauges answers each press once, however it's pressed" {
  set_time_limit(120s)
  tab = open_phone(390, 800)
  tab.tap("Start")
  expect tab.count(css(".overlay > header button")) == 2
  for how in Press.all {
    for is_on in [false, true] {
      press_button(tab, "Sound", how)
      wait(1s)
      expect is_sound_on(tab) == is_on and not is_paused(tab)
    }

    press_button(tab, "Pause", how)
    wait(1s)
    expect is_paused(tab) and is_sound_on(tab)
    tab.tap("Resume")
  }
}

test "a finger that slides off a button before it's lifted doesn't press it" {
  tab = open_phone(390, 800)
  tab.tap("Start")
  if each(false, true) { tab.finger_down("Walk on", 20.0, 20.0) }
  for button in ["Sound", "Pause"] {
    tab.finger_down(button, 20.0, 20.0, finger: 2)
    tab.finger_move(button, 20.0, 150.0, finger: 2)
    tab.finger_up(finger: 2)
  }

  expect is_sound_on(tab) and not is_paused(tab)
}
