import test_tabs { BrowserTab, css, wait }
import ./helpers/moves { drink_exactly, wait_for_result, win, win_first_morning }
import ./helpers/screen { buttons, figures, is_sun_waiting, readings, rows, standing, sum, totals }
import ./helpers/steps {
  begin_season, go_on_with_season, hold, load_season, open_page, open_season_menu, start_clock,
}
import ./rules/helpers/seasons { on_last_try, season_after, season_game }

with test_tabs

test "each win shows how the new reserve comes about, and leads to the next morning" {
  set_time_limit(480s)
  tab = open_page()
  win_first_morning(tab, 650)
  expect tab.texts(css(".sum dt"))
    == ["Old reserve", "Drunk", "Used today", "Overflowed", "New reserve"]
  expect sum(tab) == ["0", "+ 650", "− 500", "− 0", "= 150"]
  expect tab.texts(css(".forecasts dt")) == ["Morning 2", "Morning 3"]
  expect tab.count(css(".stars")) == 0 and not tab.screen().contains("star")
  tab.click("Start morning 2")
  expect readings(tab)[0] == "0 / 350" and standing(tab) == ["Morning 2 of 7", "3 spare tries"]
  win(tab, season_game(2, 150), 900)
  expect sum(tab) == ["150", "+ 900", "− 500", "− 250", "= 300"]
  tab.click("Start morning 3")
  expect readings(tab)[0] == "0 / 200" and tab.stored(:local, "records") is none
}

test "once the thirst is met, the gauge runs to what fills the reserve" {
  set_time_limit(120s)
  tab = open_page()
  load_season(tab, season_after(42, [650]))
  go_on_with_season(tab)
  tab.key_down("up")
  tab.key_down("right")
  while figures(tab)[2] < 350 {
    expect tab.texts(css("#water .name, #water strong")) == ["Water", "{figures(tab)[2]} / 350"]
    wait(2s)
  }

  expect tab.texts(css("#water .name, #water strong")) == ["Reserve", "{figures(tab)[2]} / 650"]
}

test "a win outlasts a reload before its result shows, and a game of First fog" {
  set_time_limit(480s)
  tab = open_page()
  begin_season(tab, "42")
  drink_exactly(tab, season_game(1, 0), 650)
  expect not tab.is_visible("Home before the sun")
  tab.reload()
  tab.click("Start")
  tab.key_down("up")
  hold(tab, "right", 50s)
  expect tab.is_visible("Home before the sun") and figures(tab)[2] == 731
  expect buttons(tab) == ["Next: Sea wind", "Try again", "All mornings"]
  tab.click("All mornings")
  open_season_menu(tab)
  outlook = "Morning 2 of 7 has a thirst of 350, with 150 in reserve. 3 spare tries left."
  expect tab.is_visible(outlook)
  for button in ["New season", "Begin", "Keep it", "Back"] { tab.click(button) }
  expect tab.is_visible(outlook)
}

test "the seventh win leads to the season's end, which lists each morning and the totals" {
  set_time_limit(480s)
  tab = open_page()
  load_season(tab, season_after(42, [650, 900, 200, 520, 610, 700]))
  go_on_with_season(tab)
  win(tab, season_game(7, 300), 380)
  expect sum(tab) == ["300", "+ 380", "− 500", "− 0", "= 180"]
  expect buttons(tab) == ["See how the season went"]
  tab.click("See how the season went")
  expect tab.is_visible("Season survived") and rows(tab)[5..] == ["6 700 300", "7 380 180"]
  expect totals(tab) == ["3960", "3500", "280", "180"]
  tab.click("New season")
  tab.click("Begin")
  expect standing(tab) == ["Morning 1 of 7", "3 spare tries"]
}

test "a season's end is shown at each visit until it's dismissed" {
  tab = open_page()
  load_season(tab, season_after(42, [650, 900, 200, 520, 610, 380, 700]))
  tab.reload()
  expect tab.is_visible("You won 7 of 7 mornings in season 42.")
  expect rows(tab)
    == ["1 650 150", "2 900 300", "3 200 0", "4 520 20", "5 610 130", "6 380 10", "7 700 210"]
  expect tab.texts(css(".totals dt")) == ["Drunk", "Used", "Overflowed", "In reserve"]
  expect totals(tab) == ["3960", "3500", "250", "210"]
  if each(false, true) { tab.press("escape") } else { tab.click("Back to the title") }
  expect tab.count(css("dialog")) == 0
  tab.reload()
  expect tab.count(css("dialog")) == 0
}

fn expect_end_after_two_mornings(tab: BrowserTab) {
  expect tab.is_visible("You won 2 of 7 mornings in season 42.")
  expect rows(tab) == ["1 650 150", "2 900 300"] and totals(tab) == ["1550", "1000", "250", "300"]
}

test "a reload, starting over and the sun each spend a try, and giving up the last ends the season" {
  set_time_limit(480s)
  tab = open_page()
  load_season(tab, season_after(42, [650, 900]))
  go_on_with_season(tab)
  tab.reload()
  go_on_with_season(tab)
  start_clock(tab)
  tab.hide()
  tab.show()
  tab.click("Resume")
  expect standing(tab) == ["Morning 3 of 7", "3 spare tries"]
  tab.reload()
  go_on_with_season(tab)
  expect standing(tab)[1] == "2 spare tries"
  start_clock(tab)
  tab.click("Pause")
  tab.click("Start over")
  expect standing(tab)[1] == "1 spare try"
  drink_exactly(tab, season_game(3, 300), 600, goes_home: false)
  wait_for_result()
  expect tab.is_visible("Caught by the sun") and figures(tab)[2] == 600
  expect buttons(tab) == ["Try again", "Back to the title"]
  tab.click("Try again")
  expect standing(tab) == ["Morning 3 of 7", "No spare tries"]
  expect readings(tab) == ["0 / 200", "23 cm", "68 s"]
  start_clock(tab)
  tab.click("Pause")
  expect tab.has_text(css(".cost"), "giving up ends the season")
  tab.click("Quit")
  expect_end_after_two_mornings(tab)
}

test "a loss spends a try, and a key that's held ready in the season's dialog takes the next" {
  set_time_limit(480s)
  tab = open_page()
  load_season(tab, season_after(42, [650]))
  go_on_with_season(tab)
  start_clock(tab)
  wait(76s)
  expect tab.is_visible(
    "The beetle needed 350 more units to last the day. That spends a spare try."
  )
  tab.press("escape")
  expect tab.is_visible("Headstand in the Fog")
  open_season_menu(tab)
  tab.key_down("right")
  tab.press("enter")
  expect standing(tab) == ["Morning 2 of 7", "2 spare tries"] and not is_sun_waiting(tab)
  wait(1s)
  expect readings(tab)[2] == "72 s"
  tab.key_up("right")
  tab.reload()
  go_on_with_season(tab)
  expect standing(tab) == ["Morning 2 of 7", "1 spare try"]
}

test "with no spare tries, a reload, starting over or the sun ends the season too" {
  set_time_limit(480s)
  tab = open_page()
  load_season(tab, on_last_try([650, 900]))
  go_on_with_season(tab)
  start_clock(tab)
  match each("reload", "start over", "sun") {
    "reload" => tab.reload()
    "start over" => for button in ["Pause", "Start over"] { tab.click(button) }
    else => {
      wait(70s)
      expect tab.texts(css("dialog p"))
        == ["The beetle needed 200 more units to last the day. That ends the season."]
      tab.click("See how the season went")
    }
  }

  expect_end_after_two_mornings(tab)
}

test "an Enter too many after quitting doesn't dismiss the season's end" {
  tab = open_page()
  load_season(tab, on_last_try([650, 900]))
  go_on_with_season(tab)
  start_clock(tab)
  tab.click("Pause")
  tab.press_in("Quit", "enter")
  tab.press("enter")
  expect_end_after_two_mornings(tab)
  tab.press_in("New season", "enter")
  expect tab.is_focused("Begin")
}

test "a season with no morning won ends with nothing in its totals" {
  tab = open_page()
  load_season(tab, on_last_try([]))
  go_on_with_season(tab)
  start_clock(tab)
  tab.reload()
  expect tab.is_visible("You won 0 of 7 mornings in season 42.")
  expect rows(tab) == [] and totals(tab) == ["0", "0", "0", "0"]
}

type Leaving = start_over | quit | reload | close_page

// Leaves the morning from its pause, and begins it again in the tab that's returned.
fn leave_and_return(tab: BrowserTab, how: Leaving) -> BrowserTab {
  match how {
    :start_over => {
      tab.click("Start over")
      return tab
    }
    :quit => tab.click("Quit")
    :reload => tab.reload()
    :close_page => tab.close()
  }

  next = if how == :close_page { open_page() } else { tab }
  go_on_with_season(next)
  next
}

test "each way of giving up is free before the first move and spends a try after, as the pause says" {
  set_time_limit(120s)
  how = Leaving.all[each(0..Leaving.all.size)]
  var tab = open_page()
  load_season(tab, season_after(42, [650]))
  go_on_with_season(tab)
  for (cost, left) in [
    ("one of your 3 spare tries", "2 spare tries"),
    ("one of your 2 spare tries", "1 spare try"),
    ("your last spare try", "No spare tries"),
  ] {
    tab.press("p")
    expect tab.is_visible("Starting over or quitting is free until your first move.")
    tab = leave_and_return(tab, how)
    start_clock(tab)
    tab.press("p")
    expect tab.is_visible("Starting over or quitting spends {cost}.")
    tab = leave_and_return(tab, how)
    expect standing(tab) == ["Morning 2 of 7", left]
    expect readings(tab)[0] == "0 / 350" and is_sun_waiting(tab)
  }
}
