import test_tabs { BrowserTab, css, wait }
import ./helpers {
  begin_season, drink_exactly, figures, go_on_with_season, hold, is_sun_waiting, load_season,
  open_page, open_season_menu, readings, standing, start_clock,
}
import ./rules/game { season_game }
import ./rules/season { season_after }

with test_tabs

fn sum(tab: BrowserTab) -> List<Text> { tab.texts(css(".sum dd")) }

test "each win shows how the new reserve comes about, and leads to the next morning" {
  set_time_limit(240s)
  tab = open_page()
  begin_season(tab, "42")
  drink_exactly(tab, season_game(1, 0), 650)
  wait(2s)
  expect tab.texts(css(".sum dt"))
    == ["Old reserve", "Drunk", "Used today", "Overflowed", "New reserve"]
  expect sum(tab) == ["0", "+ 650", "− 500", "− 0", "= 150"]
  expect tab.texts(css(".forecasts dt")) == ["Morning 2", "Morning 3"]
  expect tab.count(css(".stars")) == 0 and not tab.screen().contains("star")
  tab.click("Start morning 2")
  expect readings(tab)[0] == "0 / 350" and standing(tab) == ["Morning 2 of 7", "3 spare tries"]
  drink_exactly(tab, season_game(2, 150), 900)
  wait(2s)
  expect sum(tab) == ["150", "+ 900", "− 500", "− 250", "= 300"]
  tab.click("Start morning 3")
  expect readings(tab)[0] == "0 / 200" and tab.stored(:local, "records") is none
}

test "once the thirst is met, the gauge runs to what fills the reserve" {
  set_time_limit(120s)
  tab = open_page()
  load_season(tab, season_after(42, [650]))
  go_on_with_season(tab)
  tab.key_down("up")
  tab.key_down("right")
  while figures(tab)[2] < 350 {
    expect tab.texts(css("#water .name, #water strong")) == ["Water", "{figures(tab)[2]} / 350"]
    wait(2s)
  }

  expect tab.texts(css("#water .name, #water strong")) == ["Reserve", "{figures(tab)[2]} / 650"]
}

test "a win outlasts a reload before its result shows, and a game of First fog" {
  set_time_limit(240s)
  tab = open_page()
  begin_season(tab, "42")
  drink_exactly(tab, season_game(1, 0), 650)
  expect not tab.is_visible("Home before the sun")
  tab.reload()
  tab.click("Start")
  tab.key_down("up")
  hold(tab, "right", 50s)
  expect tab.is_visible("Home before the sun") and figures(tab)[2] == 731
  tab.click("All mornings")
  open_season_menu(tab)
  outlook = "Morning 2 of 7 has a thirst of 350, with 150 in reserve. 3 spare tries left."
  expect tab.is_visible(outlook)
  for button in ["New season", "Begin", "Keep it", "Back"] { tab.click(button) }
  expect tab.is_visible(outlook)
}

type Leaving = start_over | quit | reload | close_page

// Leaves the morning from its pause, and begins it again in the tab that's returned.
fn leave_and_return(tab: BrowserTab, how: Leaving) -> BrowserTab {
  match how {
    :start_over => {
      tab.click("Start over")
      return tab
    }
    :quit => tab.click("Quit")
    :reload => tab.reload()
    :close_page => tab.close()
  }

  next = if how == :close_page { open_page() } else { tab }
  go_on_with_season(next)
  next
}

test "each way of giving up is free before the first move and spends a try after, as the pause says" {
  set_time_limit(120s)
  how = Leaving.all[each(0..Leaving.all.size)]
  var tab = open_page()
  load_season(tab, season_after(42, [650]))
  go_on_with_season(tab)
  for (cost, left) in [
    ("one of your 3 spare tries", "2 spare tries"),
    ("one of your 2 spare tries", "1 spare try"),
    ("your last spare try", "No spare tries"),
  ] {
    tab.press("p")
    expect tab.is_visible("Starting over or quitting is free until your first move.")
    tab = leave_and_return(tab, how)
    start_clock(tab)
    tab.press("p")
    expect tab.is_visible("Starting over or quitting spends {cost}.")
    tab = leave_and_return(tab, how)
    expect standing(tab) == ["Morning 2 of 7", left]
    expect readings(tab)[0] == "0 / 350" and is_sun_waiting(tab)
  }
}
