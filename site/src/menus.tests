import test_tabs { css, role, wait }
import ./helpers/screen { figures, has_tilt, is_paused, readings }
import ./helpers/steps { hold, open_game, open_page, stand_on_first_crest, start_clock }

with test_tabs

test "the title says what the chosen morning asks, and Start begins it afresh" {
  tab = open_page()
  expect tab.is_focused("Start")
  tab.click(css("button", text: "Thin crust"))
  expect tab.has_text(css(".forecast"), "Drink 450 units and be home in 70 seconds.")
  wait(4s)
  expect figures(tab)[0] > 0
  tab.click("Start")
  expect readings(tab) == ["0 / 450", "46 cm", "70 s"] and figures(tab)[0] == 0
}

test "a pause stops the clock, and the same key resumes" {
  key = each("p", "escape")
  tab = open_game()
  start_clock(tab)
  wait(2s)
  tab.press(key)
  wait(5s)
  expect is_paused(tab) and readings(tab)[2] == "58 s"
  tab.press(key)
  wait(1s)
  expect not is_paused(tab) and readings(tab)[2] == "57 s"
}

test "Escape pauses the game while a tooltip shows" {
  tab = open_game()
  tab.hover(each("Pause", "Sound"))
  wait(1s)
  expect tab.is_visible(role(:tooltip))
  tab.press("escape")
  expect is_paused(tab)
}

test "holding Escape down leaves the game paused" {
  tab = open_game()
  start_clock(tab)
  tab.key_down("escape")
  wait(500ms)
  tab.key_repeat("escape")
  tab.key_up("escape")
  wait(5s)
  expect is_paused(tab) and readings(tab)[2] == "60 s"
}

test "Escape that's held from the closing scene doesn't dismiss the result" {
  set_time_limit(120s)
  tab = open_game()
  start_clock(tab)
  wait(61s)
  tab.key_down("escape")
  wait(1s)
  tab.key_repeat("escape")
  expect tab.is_visible("Caught by the sun")
}

test "leaving the tab pauses the game, and a key that was held doesn't stick" {
  tab = open_game()
  tab.key_down("up")
  wait(250ms)
  tab.hide()
  wait(2m)
  tab.show()
  tab.click("Resume")
  wait(1s)
  expect has_tilt(tab, 15) and readings(tab)[2] == "59 s"
}

test "starting over resets the morning, and the keys still work" {
  tab = open_game()
  stand_on_first_crest(tab, 5s)
  tab.click("Pause")
  tab.click("Start over")
  expect readings(tab) == ["0 / 400", "23 cm", "60 s"]
  hold(tab, "up", 250ms)
  expect has_tilt(tab, 15)
}

test "the beetle behind the title starts again by itself, and earns no stars" {
  set_time_limit(120s)
  tab = open_page()
  wait(55s)
  expect figures(tab)[2] > 400
  wait(5s)
  expect figures(tab)[2] == 0 and tab.name_of(css("[aria-pressed=true] .stars")) == "0 of 3 stars"
}
