import test_tabs { BoundingBox, BrowserTab, css, wait }
import ./helpers/layout {
  expect_beetle_to_show, expect_dialog_to_fit, expect_game_in_the_clear, expect_game_to_fit,
  expect_to_fit, highest_crest, phone_windows, windows_of,
}
import ./helpers/moves { follow_advice_by_touch, wait_for_result, win_first_morning }
import ./helpers/screen {
  buttons, has_tilt, is_paused, is_sound_on, is_sun_waiting, neither_saved, readings, standing,
}
import ./helpers/steps { dry_season, hold, load_season, open_phone, stand_on_first_crest }
import ./rules/advice { advise }
import ./rules/beetle { Input }
import ./rules/game { Game }
import ./rules/helpers/seasons { season_after, season_game }

with test_tabs

test "the title fits a phone either way up, whichever morning is chosen" {
  tab = open_phone(390, 800)
  tab.store(:local, "records", `{"drunk": {"first_fog": 1200, "gale": 510}}`)
  for morning in ["First fog", "Sea wind", "Thin crust", "Wisps", "Gale"] {
    tab.tap(css("button", text: morning))
    expect_title_to_fit(tab)
  }
}

fn expect_title_to_fit(tab: BrowserTab) {
  expect_to_fit(tab, ".title h1, .title header p", ".stage")
  expect_to_fit(tab, ".title h1, .title p, .title button", ".title")
}

test "even with news of a season, the title fits, and doesn't hide the beetle in any window" {
  set_time_limit(240s)
  tab = open_phone(390, 800)
  tab.store(:local, "best_season", `{"season":888,"mornings":7,"drunk":10400}`)
  tab.store(:local, "season", "damaged")
  expect tab.count(css(".news p")) == 2
  expect_title_to_fit(tab)
  expect_beetle_to_show(
    tab,
    phone_windows,
    highest_crest,
    parts: ".title h1, .title p, .title footer",
  )
}

test "the title's buttons have room for their labels, and for a thumb, in the smallest windows" {
  // The last is the narrowest that has them in one row.
  (width, height) = each((320, 568), (568, 320), (761, 560))
  tab = open_phone(width, height)
  labels = tab.bounding_boxes(css(".mornings .label"))
  for i, button in tab.bounding_boxes(css(".mornings button")) {
    expect button.height >= 44.0
      and button.width >= labels[i].width + (if width == 761 { 12.0 } else { 16.0 })
    expect labels[i].height < 24.0
  }
}

test "the pads are large enough for a thumb on the smallest phone" {
  tab = open_phone(320, 568)
  tab.tap("Start")
  pads = tab.bounding_boxes(css(".pads button"))
  expect pads.size == 4 and pads.all(pad => pad.width >= 44.0 and pad.height >= 44.0)
}

test "the warning of a gust doesn't hide the wobble's arc on the smallest phone" {
  tab = open_phone(568, 320)
  tab.tap("Start")
  stand_on_first_crest(tab, 6500ms)
  arc = tab.color_at(css("#scene"), 70.0, 95.0)
  expect arc.r > 230 and arc.b < 130 and tab.has_text(css(".advice"), "Gust!")
  scene = tab.bounding_box(css("#scene"))
  pixel = BoundingBox { x: scene.x + 70.0, y: scene.y + 95.0, width: 1.0, height: 1.0 }
  expect not tab.bounding_box(css(".advice")).overlaps(pixel)
}

test "nothing covers the beetle or its arc in any window, even with long advice" {
  set_time_limit(240s)
  tab = open_phone(390, 800)
  tab.tap("Start")
  hold(tab, "right", 15s)
  expect tab.has_text(css(".advice.urgent"), "too thirsty to go in. Get low and walk left")
  expect_beetle_to_show(tab, phone_windows, highest_crest)
  expect_game_to_fit(tab)
}

test "after hurrying home on Wisps, the beetle is told that the fog is gone, and isn't covered" {
  set_time_limit(240s)
  tab = open_phone(390, 800)
  tab.tap(css("button", text: "Wisps"))
  tab.tap("Start")
  var game = Game(:wisps)
  hold(tab, "right", 24s)
  for _ in 0..24 * 60 { _ = game.advance(Input { walk: :forward }) }
  while game.outcome() is none and advise(game) != :fog_gone {
    follow_advice_by_touch(tab, edit game)
  }

  expect tab.has_text(css(".advice.urgent"), "The fog here is gone.")
  expect_beetle_to_show(tab, phone_windows, 0.0)
  expect_game_to_fit(tab)
}

test "nothing covers the beetle in any window while it waits in the first hollow" {
  set_time_limit(240s)
  tab = open_phone(390, 800)
  tab.tap("Start")
  expect is_sun_waiting(tab)
  expect_beetle_to_show(tab, phone_windows, 0.0)
}

test "a morning can be won by touch alone, and each screen fits a phone either way up" {
  set_time_limit(240s)
  tab = open_phone(390, 800)
  tab.tap("Start")
  expect_game_to_fit(tab)
  tab.tap("Pause")
  expect_to_fit(tab, "dialog h2, dialog button", "dialog")
  tab.tap("Start over")

  // The gauges are at their widest once the water has four digits.
  var game = Game(:first_fog)
  while game.outcome() is none and game.shell.drunk < 1000 {
    follow_advice_by_touch(tab, edit game)
  }

  expect game.shell.drunk >= 1000 and readings(tab)[0] == "{game.shell.drunk} / 1100"
  expect_game_to_fit(tab)
  while game.outcome() is none { follow_advice_by_touch(tab, edit game) }
  wait_for_result()
  expect tab.is_visible("Home before the sun")
  expect_to_fit(tab, ".award, dialog h2, dialog p, dialog dl div, dialog button", "dialog")
  tab.tap("Next: Sea wind")
  expect readings(tab) == ["0 / 300", "31 cm", "70 s"] and tab.count(css(".held")) == 0
}

fn tap_with_second_finger(tab: BrowserTab, button: Str) {
  tab.finger_down(button, 20.0, 20.0, finger: 2)
  tab.finger_up(finger: 2)
}

test "a second finger can tap Sound and Pause while a pad is held" {
  tab = open_phone(390, 800)
  tab.tap("Start")
  tab.finger_down("Raise rear", 20.0, 20.0)
  wait(250ms)
  tap_with_second_finger(tab, "Sound")
  wait(250ms)
  expect not is_sound_on(tab) and has_tilt(tab, 30)
  tap_with_second_finger(tab, "Pause")
  expect is_paused(tab)
  tab.finger_up()
  wait(1s)
  expect is_paused(tab) and not is_sound_on(tab) and has_tilt(tab, 30)
}

// The ways to press a button, by what a finger on a pad does meanwhile.
type Press = mouse | key | lone_finger | pad_throughout | pad_lifted_first | pad_joining

fn press_button(tab: BrowserTab, button: Str, how: Press) {
  if how == :mouse { return tab.click(button) }
  if how == :key { return tab.press_in(button, "enter") }
  if how is :pad_throughout | :pad_lifted_first { tab.finger_down("Walk on", 20.0, 20.0) }
  tab.finger_down(button, 20.0, 20.0, finger: 2)
  if how == :pad_joining { tab.finger_down("Walk on", 20.0, 20.0) }
  if how == :pad_lifted_first { tab.finger_up() }

  // A thumb on a pad is never quite still.
  if how is :pad_throughout | :pad_joining { tab.finger_move("Walk on", 45.0, 45.0) }
  tab.finger_up(finger: 2)
  if how is :pad_throughout | :pad_joining { tab.finger_up() }
}

test "every button beside the gauges answers each press once, however it's pressed" {
  set_time_limit(120s)
  tab = open_phone(390, 800)
  tab.tap("Start")
  expect tab.count(css(".overlay > header button")) == 2
  for how in Press.all {
    for is_on in [false, true] {
      press_button(tab, "Sound", how)
      wait(1s)
      expect is_sound_on(tab) == is_on and not is_paused(tab)
    }

    press_button(tab, "Pause", how)
    wait(1s)
    expect is_paused(tab) and is_sound_on(tab)
    tab.tap("Resume")
  }
}

test "a finger that slides off a button before it's lifted doesn't press it" {
  tab = open_phone(390, 800)
  tab.tap("Start")
  if each(false, true) { tab.finger_down("Walk on", 20.0, 20.0) }
  for button in ["Sound", "Pause"] {
    tab.finger_down(button, 20.0, 20.0, finger: 2)
    tab.finger_move(button, 20.0, 150.0, finger: 2)
    tab.finger_up(finger: 2)
  }

  expect is_sound_on(tab) and not is_paused(tab)
}

fn tells_of_failed_save(tab: BrowserTab) -> Bool { tab.screen().contains("t be saved") }

test "a win that can't be saved is reported, and the next morning is in the clear" {
  set_time_limit(120s)
  (width, height) = each((568, 320), (390, 800))
  tab = open_phone(width, height)
  tab.set_storage_full(true)
  tab.tap("Start")
  tab.key_down("up")
  hold(tab, "right", 50s)
  expect tab.is_visible("Home before the sun") and tells_of_failed_save(tab)
  expect_to_fit(tab, ".award, dialog h2, dialog p, dialog dl div, dialog button", "dialog")
  tab.resize(width, height)
  tab.tap("Try again")
  expect_game_in_the_clear(tab)
}

test "on whichever screen a save fails, the player is told, and no notice covers the game" {
  set_time_limit(120s)
  screen = each("title", "play", "pause")
  tab = open_phone(568, 320)
  tab.set_storage_full(true)
  if screen != "title" { tab.tap("Start") }
  if screen == "pause" { tab.tap("Pause") }
  expect not tells_of_failed_save(tab)
  tab.press("m")
  expect tells_of_failed_save(tab)
  if screen != "play" {
    tab.press_in(if screen == "title" { "Start" } else { "Resume" }, "enter")
  }

  for (width, height) in [(568, 320), (320, 568), (800, 360), (390, 800), (1280, 800)] {
    tab.resize(width, height)
    expect_game_in_the_clear(tab)
  }
}

test "a season can be begun, won and lost by touch alone, and each screen fits a phone" {
  set_time_limit(480s)
  tab = open_phone(320, 568)
  tab.set_storage_full(true)
  tab.tap(dry_season)
  tab.type("Season number", "abc")
  tab.tap("Begin")
  expect_dialog_to_fit(tab)
  tab.type("Season number", "42")
  expect_dialog_to_fit(tab)
  tab.tap("Begin")
  expect_game_to_fit(tab)
  var game = season_game(1, 0)
  while game.outcome() is none and game.shell.drunk < 1000 {
    follow_advice_by_touch(tab, edit game)
  }

  expect game.shell.drunk >= 1000 and readings(tab)[0] == "{game.shell.drunk} / 800"
  expect_game_to_fit(tab)
  tab.tap("Pause")
  expect_dialog_to_fit(tab)
  tab.tap("Resume")
  while game.outcome() is none { follow_advice_by_touch(tab, edit game) }
  wait_for_result()
  expect tab.is_visible("Home before the sun")
  expect_dialog_to_fit(tab)
  tab.tap("Back to the title")
  tab.tap(dry_season)
  expect_dialog_to_fit(tab)
  tab.tap("Start morning 2")
  tab.tap("Lower rear")
  wait(76s)
  expect tab.is_visible("Caught by the sun")
  expect_dialog_to_fit(tab)
  tab.tap("Try again")
  expect standing(tab) == ["Morning 2 of 7", "2 spare tries"]
}

test "all of a season's end can be read on a phone either way up, and each button reached" {
  set_time_limit(120s)
  (width, height) = each((320, 568), (568, 320))
  button = each("New season", "Back to the title")
  tab = open_phone(width, height)
  load_season(tab, season_after(42, [650, 900, 200, 520, 610, 380, 700]))
  expect tab.count(css("dialog tbody td")) == 21
  expect_dialog_to_fit(tab)
  tab.resize(width, height)
  tab.tap(button)
  expect not tab.is_visible("Season survived")
}

test "in a season, nothing covers the beetle or its arc in any window" {
  set_time_limit(240s)
  tab = open_phone(390, 800)
  load_season(tab, season_after(42, [650, 900]))
  tab.tap(dry_season)
  tab.tap("Start morning 3")
  expect_beetle_to_show(tab, phone_windows, 0.0)
  hold(tab, "right", 15s)
  expect tab.has_text(css(".advice.urgent"), "too thirsty to go in. Get low and walk left")
  expect_beetle_to_show(tab, phone_windows, highest_crest)
}

test "after a season's win that can't be saved, the next morning is in the clear" {
  set_time_limit(240s)
  tab = open_phone(568, 320)
  tab.set_storage_full(true)
  win_first_morning(tab, 650, is_by_touch: true)
  tab.tap("Start morning 2")
  expect readings(tab)[0] == "0 / 350" and tab.is_visible(neither_saved)
  for (width, height) in [(568, 320), (320, 568), (800, 360), (390, 800), (1280, 800)] {
    tab.resize(width, height)
    expect_game_in_the_clear(tab)
  }
}

test "with storage full, a won morning can be played again by touch, on a phone either way up" {
  set_time_limit(480s)
  (width, height) = each((320, 568), (568, 320))
  tab = open_phone(width, height)
  tab.set_storage_full(true)
  win_first_morning(tab, 520, is_by_touch: true)
  expect buttons(tab) == ["Start morning 2", "Play it again", "Back to the title"]
  for button in ["Play it again", "Keep the win", "Play it again", "Spend a try"] {
    expect tab.is_visible(neither_saved)
    expect_dialog_to_fit(tab)
    tab.resize(width, height)
    tab.tap(button)
  }

  expect standing(tab) == ["Morning 1 of 7", "2 spare tries"] and is_sun_waiting(tab)
  expect tab.is_visible(neither_saved)
  expect_game_in_the_clear(tab)
}

// Taps this point of the screen. Outside the dialog, that would do nothing.
fn tap_at(tab: BrowserTab, x: F64, y: F64) {
  box = tab.bounding_box(css("dialog"))
  if not box.overlaps(BoundingBox { x, y, width: 1.0, height: 1.0 }) { return }
  tab.finger_down(css("dialog"), x - box.x, y - box.y)
  tab.finger_up()
}

test "two slow taps on Play it again keep the win, and Spend a try can still be tapped" {
  set_time_limit(480s)
  tab = open_phone(568, 320)
  win_first_morning(tab, 520, is_by_touch: true)
  saved = tab.stored(:local, "season")
  for (width, height) in [(844, 390), (740, 360), (667, 375), (568, 320), (320, 568)] {
    tab.resize(width, height)
    box = tab.bounding_box("Play it again")
    for (across, down) in [(0.03, 0.1), (0.97, 0.1), (0.5, 0.5), (0.03, 0.9), (0.97, 0.9)] {
      (x, y) = (box.x + across * box.width, box.y + down * box.height)
      tap_at(tab, x, y)
      wait(500ms)
      expect tab.is_visible("Play morning 1 again?")
      tap_at(tab, x, y)
      wait(500ms)
      expect tab.stored(:local, "season") == saved
      if tab.is_visible("Keep the win") { tab.tap("Keep the win") }
      wait(500ms)
    }
  }

  for button in ["Play it again", "Spend a try"] { tab.tap(button) }
  expect standing(tab) == ["Morning 1 of 7", "2 spare tries"]
}

// Where this button is in windows of all shapes, from a watch's to a desktop's.
fn places_of(tab: BrowserTab, button: Str) -> List<BoundingBox> {
  widths = [240, 320, 390, 460, 519, 520, 568, 667, 844, 1000, 1366, 1920]
  heights = [240, 320, 390, 401, 520, 521, 568, 641, 950]
  windows_of(widths, heights).map(((width, height)) => {
    tab.resize(width, height)
    tab.bounding_box(button)
  })
}

// A line more or less, or scrolling, moves a button up or down, so they have to be apart sideways.
test "in any window, Spend a try is wholly to the right of where Play it again was" {
  set_time_limit(480s)
  tab = open_phone(568, 320)
  tab.set_storage_full(each(false, true))
  win_first_morning(tab, 520, is_by_touch: true)
  offers = places_of(tab, "Play it again")
  tab.tap("Play it again")
  for i, accept in places_of(tab, "Spend a try") {
    expect accept.x >= offers[i].x + offers[i].width + 4.0
  }
}
