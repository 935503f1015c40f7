// Beginning another season while one may still be in play.
import test_tabs { BrowserTab, css, wait }
import ./helpers {
  drink_exactly, go_on_with_season, load_season, open_page, readings, standing, start_clock,
}
import ./rules/game { season_game }
import ./saved_season { was_stopped }
import ./season_results { on_last_try }

with test_tabs

const question = "Give up season 42?"
const may_be_open = "Its morning may still be open elsewhere, and beginning another season ends it."

// Season 42's second morning waits for its first move, with no spare tries.
fn open_on_last_try() -> BrowserTab {
  tab = open_page()
  load_season(tab, on_last_try([736]))
  go_on_with_season(tab)
  tab
}

fn move_and_pause(tab: BrowserTab) {
  start_clock(tab)
  tab.press("p")
}

// Goes from a season's end as far as Begin leads.
fn choose_season_seven(tab: BrowserTab) {
  tab.click("New season")
  tab.type("Season number", "7")
  tab.click("Begin")
}

test "a second window asks before it replaces a paused last try, which can then still be won" {
  set_time_limit(480s)
  first = open_on_last_try()
  move_and_pause(first)
  second = open_page()
  choose_season_seven(second)
  expect second.is_visible(question) and second.is_visible(may_be_open)
  second.click("Keep it")
  second.close()
  first.click("Resume")
  drink_exactly(first, season_game(2, 236, spare_tries: 0), 400)
  wait(2s)
  expect first.is_visible(
    "Morning 3 of 7 has a thirst of 364, with 136 in reserve. No spare tries left."
  )
  first.reload()
  go_on_with_season(first)
  expect standing(first) == ["Morning 3 of 7", "No spare tries"] and readings(first)[0] == "0 / 364"
}

test "accepting begins the other season, and stops the paused morning with the reason" {
  set_time_limit(120s)
  first = open_on_last_try()
  move_and_pause(first)
  second = open_page()
  choose_season_seven(second)
  second.click("Give it up")
  wait(250ms)
  expect standing(second) == ["Morning 1 of 7", "3 spare tries"] and was_stopped(first)
  expect second.stored(:local, "season")?.contains(`"number":7,`) == true
}
