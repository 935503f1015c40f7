// Playing a season's won morning again.
import test_tabs { BrowserTab, css, wait }
import ./helpers/moves { win, win_first_morning }
import ./helpers/screen {
  buttons, is_sound_on, is_sun_waiting, news, readings, rows, standing, sum, totals, was_stopped,
}
import ./helpers/steps { go_on_with_season, load_season, open_page, open_season_menu, start_clock }
import ./rules/helpers/seasons { next_of, season_after, season_game }
import ./rules/season { Season }

with test_tabs

fn open_on_first_win(drunk: Int) -> BrowserTab {
  tab = open_page()
  win_first_morning(tab, drunk)
  tab
}

fn play_again(tab: BrowserTab) {
  for button in ["Play it again", "Spend a try"] { tab.click(button) }
}

test "a spare try buys another go, and the new win takes the old one's place" {
  set_time_limit(480s)
  tab = open_on_first_win(520)
  expect buttons(tab) == ["Start morning 2", "Play it again", "Back to the title"]
  tab.click("Play it again")
  expect tab.texts(css("dialog :is(h2, p)")) == [
    "Play morning 1 again?",
    "This gives up the win and spends a spare try. The new win stands even if it’s less than the 520 that you drank.",
    "You’ll have 2 spare tries left.",
  ]
  tab.click("Spend a try")
  wait(3s)
  expect standing(tab) == ["Morning 1 of 7", "2 spare tries"] and is_sun_waiting(tab)
  expect readings(tab) == ["0 / 500", "38 cm", "69 s"]
  win(tab, season_game(1, 0), 736)
  expect sum(tab) == ["0", "+ 736", "− 500", "− 0", "= 236"]
  tab.press("enter")
  expect standing(tab) == ["Morning 2 of 7", "2 spare tries"] and readings(tab)[0] == "0 / 264"
  tab.reload()
  expect news(tab) == ["Your best season is number 42: 1 morning won, 736 drunk."]
}

test "declining changes nothing, and nor does a reload with the question open" {
  set_time_limit(480s)
  tab = open_on_first_win(520)
  saved = tab.stored(:local, "season")
  for key in [none, "escape", "enter"] {
    tab.click("Play it again")
    if key is some(name) { tab.press(name) } else { tab.click("Keep the win") }
    expect sum(tab) == ["0", "+ 520", "− 500", "− 0", "= 20"]
    expect tab.stored(:local, "season") == saved and tab.is_focused("Start morning 2")
  }

  if each(false, true) {
    tab.click("Play it again")
    tab.reload()
    expect buttons(tab) == []
    go_on_with_season(tab)
  } else {
    tab.press("enter")
  }

  expect standing(tab) == ["Morning 2 of 7", "3 spare tries"] and readings(tab)[0] == "0 / 480"
}

test "the keys alone can ask and answer, and one that's held acts once" {
  set_time_limit(480s)
  tab = open_on_first_win(520)
  for key in ["tab", "enter", "m", "p"] { tab.press(key) }
  expect tab.is_focused("Keep the win") and not is_sound_on(tab)
  tab.key_down("escape")
  tab.key_repeat("escape")
  tab.key_up("escape")
  tab.press("tab")
  tab.key_down("enter")
  tab.key_repeat("enter")
  tab.key_up("enter")
  expect tab.is_focused("Keep the win")

  // A control that's held ready is the first move, as it is on any morning.
  tab.key_down("down")
  for key in ["tab", "enter"] { tab.press(key) }
  expect standing(tab) == ["Morning 1 of 7", "2 spare tries"] and not is_sun_waiting(tab)
}

const best_of_seven = `{"season":7,"mornings":7,"drunk":4000}`

// Begins this season's next morning, in a browser whose best season it can't beat.
fn open_below_best(season: Season) -> BrowserTab {
  tab = open_page()
  tab.store(:local, "best_season", best_of_seven)
  load_season(tab, season)
  go_on_with_season(tab)
  tab
}

fn be_caught(tab: BrowserTab) {
  start_clock(tab)
  wait(76s)
  expect tab.is_visible("Caught by the sun")
}

test "a smaller win stands, and the season's end knows nothing of the one that was struck off" {
  set_time_limit(480s)
  tab = open_below_best(season_after(42, [650]))
  win(tab, season_game(2, 150), 900)
  play_again(tab)
  expect readings(tab)[0] == "0 / 350"
  win(tab, season_game(2, 150), 400)
  tab.click("Start morning 3")
  expect standing(tab) == ["Morning 3 of 7", "2 spare tries"] and readings(tab)[0] == "0 / 450"
  for _ in 0..3 {
    start_clock(tab)
    for button in ["Pause", "Start over"] { tab.click(button) }
  }

  expect rows(tab) == ["1 650 150", "2 400 50"] and totals(tab) == ["1050", "1000", "0", "50"]
  expect tab.stored(:local, "best_season") == best_of_seven
}

test "the try is spent at once, and losing the morning then costs another" {
  set_time_limit(480s)
  tab = open_below_best(Season(42))
  win(tab, season_game(1, 0), 650)
  play_again(tab)
  tab.reload()
  open_season_menu(tab)
  expect tab.is_visible(
    "Morning 1 of 7 has a thirst of 500, with 0 in reserve. 2 spare tries left."
  )
  tab.click("Start morning 1")
  be_caught(tab)
  expect tab.is_visible("Morning 1 of 7 has a thirst of 500, with 0 in reserve. 1 spare try left.")
  expect buttons(tab) == ["Try again", "Back to the title"]
}

test "losing a morning that the last spare try bought ends the season, as the question warns" {
  set_time_limit(480s)
  var season = season_after(42, [650])
  for _ in 0..2 { expect season.take_try(next_of(season)) }
  tab = open_below_best(season)
  win(tab, season_game(2, 150), 400)
  tab.click("Play it again")
  expect tab.is_visible("It’s your last, so losing or giving up would then end the season.")
  tab.click("Spend a try")
  be_caught(tab)
  tab.click("See how the season went")
  expect tab.is_visible("You won 1 of 7 mornings in season 42.")
  expect rows(tab) == ["1 650 150"] and totals(tab) == ["650", "500", "0", "150"]
}

test "three spare tries buy three more goes, and the fourth win has no offer" {
  set_time_limit(960s)
  tab = open_on_first_win(520)
  for drunk in [560, 600, 650] {
    play_again(tab)
    win(tab, season_game(1, 0), drunk)
  }

  expect buttons(tab) == ["Start morning 2", "Back to the title"]
  tab.click("Start morning 2")
  expect standing(tab) == ["Morning 2 of 7", "No spare tries"] and readings(tab)[0] == "0 / 350"
}

test "a best season that the old win set isn't lost by striking that off, or lowered by the new one" {
  set_time_limit(480s)
  best = "Your best season is number 42: 1 morning won, 650 drunk."
  tab = open_on_first_win(650)
  play_again(tab)
  tab.reload()
  expect news(tab) == [best]
  go_on_with_season(tab)
  win(tab, season_game(1, 0), 520)
  tab.reload()
  expect news(tab) == [best]
  go_on_with_season(tab)
  expect standing(tab) == ["Morning 2 of 7", "2 spare tries"] and readings(tab)[0] == "0 / 480"
}

test "a move in the next morning in another window ends the offer, even once it's been asked" {
  set_time_limit(480s)
  is_asking = each(false, true)
  first = open_on_first_win(520)
  second = open_page()
  go_on_with_season(second)
  expect buttons(first).has("Play it again")
  if is_asking { first.click("Play it again") }
  start_clock(second)
  wait(250ms)
  if is_asking {
    expect was_stopped(first) and buttons(first) == []
  } else {
    expect buttons(first) == ["Start morning 2", "Back to the title"]
  }

  expect standing(second) == ["Morning 2 of 7", "3 spare tries"]
}

test "playing again stops the next morning where it's waiting in another window" {
  set_time_limit(480s)
  first = open_on_first_win(520)
  second = open_page()
  go_on_with_season(second)
  play_again(first)
  wait(250ms)
  expect was_stopped(second) and standing(first) == ["Morning 1 of 7", "2 spare tries"]
  go_on_with_season(second)
  expect standing(second) == standing(first)
}
