import test_tabs
import ./helpers/steps { open_game }

with test_tabs

test "M turns the sound off, and it stays off until its button turns it on" {
  tab = open_game()
  expect tab.attribute("Sound", "aria-pressed") == "true"
  tab.press("m")
  tab.reload()
  tab.click("Start")
  expect tab.attribute("Sound", "aria-pressed") == "false"
  tab.click("Sound")
  expect tab.attribute("Sound", "aria-pressed") == "true"
}

test "M turns the sound off during a pause" {
  tab = open_game()
  tab.press("p")
  tab.press("m")
  tab.click("Resume")
  expect tab.attribute("Sound", "aria-pressed") == "false"
}
