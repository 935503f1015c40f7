// Playing a season's won morning again.
import test_tabs { BrowserTab, css, wait }
import ./helpers {
  begin_season, buttons, drink_exactly, go_on_with_season, is_sun_waiting, load_season, open_page,
  readings, standing, start_clock,
}
import ./rules/game { season_game }
import ./rules/season { MorningNumber, Season, next_of, season_after }
import ./rules/reserve { Reserve }
import ./saved_season { news }
import ./season_results { rows, sum, totals }

with test_tabs

// Wins this morning of season 42, and waits for its result.
fn win(tab: BrowserTab, drunk: Int, morning: MorningNumber = 1, reserve: Reserve = 0) {
  drink_exactly(tab, season_game(morning, reserve), drunk)
  wait(2s)
}

fn open_on_first_win(drunk: Int) -> BrowserTab {
  tab = open_page()
  begin_season(tab, "42")
  win(tab, drunk)
  tab
}

fn play_again(tab: BrowserTab) {
  for button in ["Play it again", "Spend a try"] { tab.click(button) }
}

test "a spare try buys another go, and the new win takes the old one's place" {
  set_time_limit(480s)
  tab = open_on_first_win(520)
  expect buttons(tab) == ["Start morning 2", "Play it again", "Back to the title"]
  tab.click("Play it again")
  expect tab.texts(css("dialog :is(h2, p)")) == [
    "Play morning 1 again?",
    "This gives up the win and spends a spare try. The new win stands even if it’s less than the 520 that you drank.",
    "You’ll have 2 spare tries left.",
  ]
  tab.click("Spend a try")
  wait(3s)
  expect standing(tab) == ["Morning 1 of 7", "2 spare tries"] and is_sun_waiting(tab)
  expect readings(tab) == ["0 / 500", "38 cm", "69 s"]
  win(tab, 736)
  expect sum(tab) == ["0", "+ 736", "− 500", "− 0", "= 236"]
  tab.press("enter")
  expect standing(tab) == ["Morning 2 of 7", "2 spare tries"] and readings(tab)[0] == "0 / 264"
  tab.reload()
  expect news(tab) == ["Your best season is number 42: 1 morning won, 736 drunk."]
}

test "declining changes nothing, and nor does a reload with the question open" {
  set_time_limit(480s)
  tab = open_on_first_win(520)
  saved = tab.stored(:local, "season")
  for key in [none, "escape", "enter"] {
    tab.click("Play it again")
    if key is some(name) { tab.press(name) } else { tab.click("Keep the win") }
    expect sum(tab) == ["0", "+ 520", "− 500", "− 0", "= 20"]
    expect tab.stored(:local, "season") == saved and tab.is_focused("Start morning 2")
  }

  if each(false, true) {
    tab.click("Play it again")
    tab.reload()
    expect buttons(tab) == []
    go_on_with_season(tab)
  } else {
    tab.press("enter")
  }

  expect standing(tab) == ["Morning 2 of 7", "3 spare tries"] and readings(tab)[0] == "0 / 480"
}

test "the keys alone can ask and answer, and one that's held acts once" {
  set_time_limit(480s)
  tab = open_on_first_win(520)
  for key in ["tab", "enter", "m", "p"] { tab.press(key) }
  expect tab.is_focused("Keep the win") and tab.stored(:local, "sound") == "false"
  tab.key_down("escape")
  tab.key_repeat("escape")
  tab.key_up("escape")
  tab.press("tab")
  tab.key_down("enter")
  tab.key_repeat("enter")
  tab.key_up("enter")
  expect tab.is_focused("Keep the win")

  // A control that's held ready is the first move, as it is on any morning.
  tab.key_down("down")
  for key in ["tab", "enter"] { tab.press(key) }
  expect standing(tab) == ["Morning 1 of 7", "2 spare tries"] and not is_sun_waiting(tab)
}
