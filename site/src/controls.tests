import test_tabs { css, wait }
import ./helpers/screen { has_tilt, readings }
import ./helpers/steps { hold, open_game, open_page }

with test_tabs

test "the arrows and the letters tilt the beetle, and it stays as it's left" {
  (up, down) = each(("up", "down"), ("w", "s"))
  tab = open_game()
  hold(tab, up, 750ms)
  wait(1s)
  expect has_tilt(tab, 45)
  hold(tab, down, 250ms)
  expect has_tilt(tab, 15)
}

test "the arrows and the letters walk the beetle both ways" {
  (right, left) = each(("right", "left"), ("d", "a"))
  tab = open_game()

  // The burrow is 22.8 cm away, and the beetle covers 1.68 cm a second.
  hold(tab, right, 3s)
  expect readings(tab)[1] == "18 cm"
  hold(tab, left, 1s)
  expect readings(tab)[1] == "20 cm"
}

test "ducking wins over rising, and opposite steps cancel" {
  tab = open_game()
  tab.key_down("up")
  wait(1s)
  for key in ["down", "left", "right"] { tab.key_down(key) }
  wait(2s)
  expect has_tilt(tab, 0) and readings(tab)[1] == "23 cm"
}

test "a control stays held until both of its keys are let go" {
  tab = open_game()
  tab.key_down("w")
  hold(tab, "up", 250ms)
  wait(250ms)
  expect has_tilt(tab, 30) and tab.texts(css(".held")) == ["Raise rear"]
}

test "a key that's held ready during a pause ducks as soon as the game goes on" {
  tab = open_game()
  hold(tab, "up", 1s)
  tab.press("p")
  tab.key_down("down")
  tab.press("p")
  wait(500ms)
  expect has_tilt(tab, 0)
}

test "a key that's held ready on the title walks as soon as the game starts" {
  tab = open_page()
  tab.key_down("right")
  tab.press("enter")
  wait(3s)
  expect readings(tab)[1] == "18 cm"
}

test "two fingers hold two pads, and a touch that's interrupted lets go" {
  tab = open_game()
  tab.finger_down("Walk on", 20.0, 20.0, finger: 1)
  tab.finger_down("Raise rear", 20.0, 20.0, finger: 2)
  wait(500ms)
  expect has_tilt(tab, 30) and tab.texts(css(".held")) == ["Walk on", "Raise rear"]
  tab.finger_up(finger: 2)
  expect tab.texts(css(".held")) == ["Walk on"]
  tab.cancel_touch()
  expect tab.count(css(".held")) == 0
}

test "a pad lets go when the mouse is released somewhere else" {
  tab = open_game()
  tab.point_at("Raise rear", 20.0, 20.0)
  tab.pointer_down()
  wait(250ms)
  tab.point_at(css("#scene"), 300.0, 300.0)
  tab.pointer_up()
  wait(1s)
  expect has_tilt(tab, 15)
}

test "a pad that's let go during a pause doesn't stick" {
  tab = open_game()
  tab.finger_down("Raise rear", 20.0, 20.0)
  wait(250ms)
  tab.press("p")
  tab.finger_up()
  tab.press("p")
  wait(1s)
  expect has_tilt(tab, 15)
}

test "a key that's held to the end of a morning and let go over its result doesn't stick" {
  set_time_limit(120s)
  tab = open_game()
  hold(tab, "up", 62s)
  tab.click("Try again")
  wait(1s)
  expect has_tilt(tab, 0)
}
