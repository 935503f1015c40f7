import test_tabs { BrowserTab, css, open_tab, wait }
import ./helpers/screen { alerts, figures, is_sun_waiting, readings, standing }
import ./helpers/steps { begin_season, dry_season, hold, load_season, open_page, open_season_menu }
import ./rules/beetle { Input }
import ./rules/helpers/seasons { season_after, season_game }

with test_tabs

fn forecasts(tab: BrowserTab) -> List<Text> { tab.texts(css(".forecasts dt, .forecasts dd")) }

test "season 42 is forecast, and begins at morning 1 with three spare tries and the sun waiting" {
  tab = open_page()
  open_season_menu(tab)
  tab.type("Season number", "42")
  expect forecasts(tab) == [
    "Morning 1",
    "Fog is thin between the banks. 5 crests with 440 units each, and 69 seconds.",
    "Morning 2",
    "The crests give way quickly. 5 crests with 370 units each, and 73 seconds.",
  ]
  tab.press("enter")
  wait(3s)
  expect standing(tab) == ["Morning 1 of 7", "3 spare tries"] and is_sun_waiting(tab)
  expect readings(tab) == ["0 / 500", "38 cm", "69 s"]
}

fn figures_after_a_walk(number: Str, browser: Str) -> List<Int> {
  tab = open_tab("/", browser: browser)
  tab.set_frame_rate(4)
  begin_season(tab, number)
  tab.key_down("up")
  hold(tab, "right", 20s)
  shown = figures(tab)
  tab.close()
  shown
}

test "the same moves give the same water in a fresh browser, and other water in the next season" {
  set_time_limit(120s)
  var game = season_game(1, 0)
  for _ in 0..20 * 60 { _ = game.advance(Input { walk: :forward, lift: :raise }) }
  shell = game.shell
  water = [shell.caught, shell.held(), shell.drunk, shell.spilled, shell.evaporated].list()
  expect figures_after_a_walk("42", "first") == water
    and figures_after_a_walk("42", "second") == water
  expect figures_after_a_walk("43", "third") != water
}

test "the first and last seasons can be begun" {
  number = each("1", "999")
  tab = open_page()
  begin_season(tab, number)
  expect readings(tab)[0] == "0 / 500"
  tab.reload()
  open_season_menu(tab)
  expect tab.is_visible("Season {number}")
}

test "the page suggests a season at random, which the keys alone can begin" {
  tab = open_page()
  var suggested = Set<Int>()
  for _ in 0..4 {
    open_season_menu(tab)
    number = tab.value("Season number").to_int() else 0
    expect 1 <= number <= 999
    _ = suggested.add(number)
    tab.press("escape")
  }

  expect suggested.size > 1
  tab.press_in(dry_season, "enter")
  tab.press("enter")
  expect standing(tab) == ["Morning 1 of 7", "3 spare tries"]
}

test "anything else is refused with a reason, and leaves the season in progress as it was" {
  tab = open_page()
  load_season(tab, season_after(42, [650]))
  saved = tab.stored(:local, "season")
  open_season_menu(tab)
  tab.click("New season")
  for typed in ["0", "1000", "4.5", "abc", ""] {
    tab.type("Season number", typed)
    tab.click("Begin")
    expect alerts(tab) == ["A season’s number is a whole number from 1 to 999."]
    expect tab.stored(:local, "season") == saved and tab.is_focused("Season number")
  }

  tab.click("Back")
  tab.click("Start morning 2")
  expect readings(tab)[0] == "0 / 350"
}

test "beginning another season asks first" {
  tab = open_page()
  load_season(tab, season_after(42, [650]))
  saved = tab.stored(:local, "season")
  open_season_menu(tab)
  tab.click("New season")
  tab.type("Season number", "43")
  for is_by_key in [false, true] {
    tab.click("Begin")
    expect tab.is_visible("Give up season 42?")
    if is_by_key { tab.press("escape") } else { tab.click("Keep it") }
    expect not tab.is_visible("Give up season 42?") and tab.stored(:local, "season") == saved
  }

  tab.click("Begin")
  tab.click("Give it up")
  expect standing(tab) == ["Morning 1 of 7", "3 spare tries"] and readings(tab)[0] == "0 / 500"
  hold(tab, "right", 1s)
  expect not is_sun_waiting(tab)
}

fn progress_on_title(tab: BrowserTab) -> List<Text> { tab.texts(css(".mornings small")) }

test "the title and the question say how far a season has got, and \" 007 \" begins season 7" {
  tab = open_page()
  expect progress_on_title(tab) == ["Seven mornings"]
  load_season(tab, season_after(42, [650]))
  expect progress_on_title(tab) == ["Morning 2 of 7"]
  open_season_menu(tab)
  tab.click("New season")
  tab.type("Season number", " 007 ")
  tab.click("Begin")
  expect tab.is_visible("Give up season 42?")
  expect tab.is_visible("It’s at morning 2 of 7, and beginning another ends it.")
  for button in ["Give it up", "Pause", "Quit"] { tab.click(button) }
  expect progress_on_title(tab) == ["Morning 1 of 7"]
  open_season_menu(tab)
  expect tab.texts(css("dialog h2")) == ["Season 7"]
}

test "the dialog that begins a season gives its rules" {
  tab = open_page()
  open_season_menu(tab)
  expect tab.texts(css("dialog p")) == [
    "Seven mornings, each leaner than the last. A day uses 500 units, and up to 300 more are kept for the next. You have three spare tries.",
  ]
}

test "the last morning has no next one to forecast" {
  tab = open_page()
  load_season(tab, season_after(42, [650, 900, 200, 520, 610, 380]))
  open_season_menu(tab)
  expect tab.is_visible(
    "Morning 7 of 7 has a thirst of 490, with 10 in reserve. 3 spare tries left."
  )
  expect forecasts(tab)
    == ["Morning 7", "Even the lulls are windy. 5 crests with 172 units each, and 68 seconds."]
}
