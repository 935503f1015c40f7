import json
import test_tabs { BrowserTab, wait }
import ./helpers/moves { drink_exactly, win }
import ./helpers/screen {
  alerts, neither_saved, news, readings, season_unsaved, standing, stars_on_title, was_stopped,
}
import ./helpers/steps {
  begin_season, go_on_with_season, hold, load_season, open_page, open_season_menu, start_clock,
}
import ./rules/helpers/seasons { next_of, on_last_try, season_after, season_game }

with test_tabs

const old_records = `{"drunk":{"first_fog":900,"sea_wind":300,"gale":510}}`
const old_stars: List<Text> = ["2", "1", "0", "0", "3"]
const best_of_seven = "Your best season is number 7: 3 mornings won, 2400 drunk."

fn open_with_bests() -> BrowserTab {
  tab = open_page()
  tab.store(:local, "records", old_records)
  tab.store(:local, "best_season", `{"season":7,"mornings":3,"drunk":2400}`)
  tab.reload()
  tab
}

// Wins the fourth morning of a season that has drunk 1800 on its first three.
fn win_fourth_morning(tab: BrowserTab, number: SeasonNumber, drunk: Int) {
  so_far = season_after(number, [600, 600, 600])
  load_season(tab, so_far)
  go_on_with_season(tab)
  drink_exactly(tab, Game.of(:in_season(next_of(so_far))), drunk)
  tab.reload()
}

test "a win replaces the best season only if it's better, and leaves the five mornings' bests" {
  set_time_limit(480s)
  tab = open_with_bests()
  expect news(tab) == [best_of_seven]
  win_fourth_morning(tab, 8, 300)
  open_season_menu(tab)
  for button in ["New season", "Begin", "Give it up", "Pause", "Quit"] { tab.click(button) }
  expect news(tab) == ["Your best season is number 8: 4 mornings won, 2100 drunk."]
  win_fourth_morning(tab, 9, 300)
  expect news(tab) == ["Your best season is number 8: 4 mornings won, 2100 drunk."]
  win_fourth_morning(tab, 10, 301)
  expect news(tab) == ["Your best season is number 10: 4 mornings won, 2101 drunk."]
  expect stars_on_title(tab) == old_stars and tab.stored(:local, "records") == old_records
}

test "a damaged season is dropped, the player is told, and the bests are still shown" {
  (sound, damaged) = each(
    (`"reserve":300,"tries"`, `"reserve":900,"tries"`),
    (`"morning":3`, `"morning":9`),
    ("}]", ""),
  )
  tab = open_with_bests()
  text = json.encode(season_after(42, [650, 900])).replace(sound, damaged)
  tab.store(:local, "season", text)
  tab.reload()
  expect news(tab)
    == [best_of_seven, "Your saved season couldn’t be read. Choose Dry season for a new one."]
  expect stars_on_title(tab) == old_stars
  if each(false, true) {
    open_season_menu(tab)
    tab.click("Back")
  } else {
    begin_season(tab, "43")
    expect standing(tab) == ["Morning 1 of 7", "3 spare tries"]
  }

  tab.reload()
  expect news(tab) == [best_of_seven] and tab.stored(:local, "season") != text
}

test "a damaged best season doesn't harm the season in progress" {
  tab = open_page()
  tab.store(:local, "best_season", each(`{"season":7,"mornings":9,"drunk":2400}`, `{"sea`))
  load_season(tab, season_after(42, [650]))
  expect news(tab) == []
  go_on_with_season(tab)
  expect readings(tab)[0] == "0 / 350"
}

test "a damaged best season is left as it is until a win, which sets it aside" {
  set_time_limit(480s)
  tab = open_page()
  tab.store(:local, "best_season", `{"sea`)
  tab.reload()
  expect news(tab) == []
  begin_season(tab, "42")
  start_clock(tab)
  expect tab.stored(:local, "best_season") == `{"sea`
  drink_exactly(tab, season_game(1, 0), 650)
  expect tab.stored(:local, "best_season") == `{"season":42,"mornings":1,"drunk":650}`
  expect tab.stored(:local, "best_season.unread") == `{"sea`
}

test "with storage full, a season is played to its end, and the player is told that it isn't saved" {
  set_time_limit(480s)
  tab = open_page()
  tab.set_storage_full(true)
  begin_season(tab, "42")
  expect alerts(tab) == [season_unsaved]
  win(tab, season_game(1, 0), 650)
  expect alerts(tab) == [neither_saved]
  tab.click("Start morning 2")
  for _ in 0..4 {
    expect readings(tab)[0] == "0 / 350"
    start_clock(tab)
    tab.click("Pause")
    expect alerts(tab) == [neither_saved]
    tab.click("Start over")
  }

  expect tab.is_visible("You won 1 of 7 mornings in season 42.") and alerts(tab) == [neither_saved]
  tab.click("Back to the title")
  expect news(tab) == ["Your best season is number 42: 1 morning won, 650 drunk."]
  expect tab.stored(:local, "season") is none
}

test "a damaged season can be replaced while storage is full" {
  tab = open_page()
  tab.store(:local, "season", "damaged")
  tab.reload()
  tab.set_storage_full(true)
  begin_season(tab, "42")
  start_clock(tab)
  for button in ["Pause", "Quit"] { tab.click(button) }
  expect news(tab) == []
  open_season_menu(tab)
  for button in ["New season", "Back", "Start morning 1"] { tab.click(button) }
  expect standing(tab) == ["Morning 1 of 7", "2 spare tries"] and alerts(tab) == [season_unsaved]
}

test "once there's room again, the next save has the season and the best that were missed" {
  set_time_limit(480s)
  tab = open_page()
  begin_season(tab, "42")
  tab.set_storage_full(true)
  win(tab, season_game(1, 0), 650)
  tab.set_storage_full(false)
  tab.click("Start morning 2")
  start_clock(tab)
  tab.click("Pause")
  expect alerts(tab) == []
  tab.reload()
  expect news(tab) == ["Your best season is number 42: 1 morning won, 650 drunk."]
  go_on_with_season(tab)
  expect standing(tab) == ["Morning 2 of 7", "2 spare tries"]
}

// Holding → and ↑ wins the third morning of season 42 with 611.
test "opening the page in another window costs nothing, even on the last try" {
  set_time_limit(480s)
  is_last = each(false, true)
  tab = open_page()
  load_season(tab, if is_last { on_last_try([650, 900]) } else { season_after(42, [650, 900]) })
  go_on_with_season(tab)
  start_clock(tab)
  tab.press("p")
  other = open_page()
  other.press("escape")
  other.close()
  for key in ["up", "right"] { tab.key_down(key) }
  tab.press("p")
  wait(60s)
  for key in ["up", "right"] { tab.key_up(key) }
  tab.click("Start morning 4")
  expect standing(tab)
    == ["Morning 4 of 7", if is_last { "No spare tries" } else { "3 spare tries" }]
}

test "when two windows play one morning, the one that's overtaken stops, and it counts once" {
  set_time_limit(480s)
  first = open_page()
  load_season(first, season_after(42, [650, 900]))
  second = open_page()
  for tab in [first, second] { go_on_with_season(tab) }
  start_clock(first)
  wait(250ms)
  expect was_stopped(second) and not was_stopped(first)
  go_on_with_season(second)
  expect standing(second) == ["Morning 3 of 7", "2 spare tries"] and not was_stopped(first)
  second.key_down("up")
  hold(second, "right", 60s)
  expect was_stopped(first)
  expect news(first)[0] == "Your best season is number 42: 3 mornings won, 2161 drunk."
  go_on_with_season(first)
  expect standing(first) == ["Morning 4 of 7", "2 spare tries"]
}

test "after random steps in a season, the page still works and the save can be read" {
  set_time_limit(480s)
  simulate(only: [], () => {
    tab = open_with_bests()
    load_season(tab, season_after(42, [650]))
    go_on_with_season(tab)
    tab.run_random_steps(20)
    tab.reload()
    expect news(tab) == [best_of_seven]
    expect json.try_decode<Season>(tab.stored(:local, "season") else "") is not none
  })
}
