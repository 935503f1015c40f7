// Saving the bests again after a save has failed, when another window has saved meanwhile.
import json
import test_tabs { BrowserTab, css, wait }
import ./helpers/moves { win, win_first_morning }
import ./helpers/screen { alerts, is_sun_waiting, neither_saved, news, season_unsaved, standing }
import ./helpers/steps {
  begin_season, go_on_with_season, hold, open_page, open_season_menu, start_clock,
}
import ./rules/best_season { Score }
import ./rules/game { Game }
import ./rules/helpers/seasons { next_of, season_game }
import ./rules/morning { Morning }
import ./rules/records { read_records }
import ./rules/season { Season }

with test_tabs

const result_unsaved = "This result couldn’t be saved on this device."

// These tests play several mornings each, and a small window is quicker to draw.
fn open_small() -> BrowserTab {
  tab = open_page()
  tab.resize(568, 320)
  tab
}

fn win_morning(tab: BrowserTab, morning: Morning, drunk: Int) {
  tab.click(css("button", text: morning.title))
  tab.click("Start")
  win(tab, Game(morning), drunk)
}

fn shows_best(tab: BrowserTab, morning: Morning, drunk: Int) -> Bool {
  tab.click(css("button", text: morning.title))
  tab.has_text(css(".forecast"), "Your best is {drunk}.")
}

// Wins First fog with 450 while storage is full, goes to the title, and makes room.
fn open_with_unsaved_record() -> BrowserTab {
  tab = open_small()
  tab.set_storage_full(true)
  win_morning(tab, :first_fog, 450)
  expect alerts(tab) == [result_unsaved]
  tab.click("All mornings")
  tab.set_storage_full(false)
  tab
}

// Wins season 42's first morning with 650 while storage is full, and makes room.
fn open_with_unsaved_season() -> BrowserTab {
  tab = open_small()
  tab.set_storage_full(true)
  win_first_morning(tab, 650)
  expect alerts(tab) == [neither_saved]
  tab.set_storage_full(false)
  tab
}

test "with room again, a win saves the best season, and leaves another window's season" {
  set_time_limit(960s)
  first = open_with_unsaved_season()
  second = open_small()
  begin_season(second, "7")
  win(second, Game.of(:in_season(next_of(Season(7)))), 582)
  second.close()
  first.click("Start morning 2")
  win(first, season_game(2, 150), 400)
  expect alerts(first) == [season_unsaved]
  first.reload()
  expect news(first) == ["Your best season is number 42: 2 mornings won, 1050 drunk."]
  open_season_menu(first)
  expect first.is_visible("Season 7")
  expect first.is_visible(
    "Morning 2 of 7 has a thirst of 418, with 82 in reserve. 3 spare tries left."
  )
}

test "with room again, a win saves a morning's best beside another window's" {
  set_time_limit(960s)
  first = open_with_unsaved_record()
  second = open_small()
  win_morning(second, :sea_wind, 320)
  second.close()
  win_morning(first, :first_fog, 500)
  expect alerts(first) == []
  first.reload()
  expect shows_best(first, :first_fog, 500) and shows_best(first, :sea_wind, 320)
}

test "whatever another window has saved, the next win saves the better best of each morning" {
  set_time_limit(960s)

  // This window has 450 on First fog that it couldn't save, and then wins Sea wind with 320.
  (theirs, bests) = each(
    (`{"drunk":{"first_fog":449,"sea_wind":321,"gale":510}}`, [450, 321, 0, 0, 510]),
    (`{"drunk":{"first_fog":451,"sea_wind":319}}`, [451, 320, 0, 0, 0]),
    (`{"drunk":{"gale":"lots","wisps":560}}`, [450, 320, 0, 560, 0]),
  )
  tab = open_with_unsaved_record()
  tab.store(:local, "records", theirs)
  win_morning(tab, :sea_wind, 320)
  expect alerts(tab) == []
  saved = read_records(tab.stored(:local, "records") else "") else panic("nothing is saved")
  expect Morning.all.map(morning => saved.best(morning)) == bests
}

fn saved_best(tab: BrowserTab) -> Score? {
  json.try_decode<Score>(tab.stored(:local, "best_season") else "")
}

test "whatever another window has saved, the better best season is saved, or the earlier of a tie" {
  set_time_limit(960s)
  (mornings, drunk, holder) = each((1, 649, 42), (1, 650, 42), (1, 651, 7), (2, 1050, 7))
  theirs = Score { season: 7, mornings, drunk }
  tab = open_with_unsaved_season()
  tab.store(:local, "best_season", json.encode(theirs))
  tab.click("Start morning 2")
  if mornings == 1 {
    start_clock(tab)
    tab.click("Pause")
  } else {
    win(tab, season_game(2, 150), 400)
  }

  expect alerts(tab) == []
  expect saved_best(tab)
    == (if holder == 7 { theirs } else { Score { season: 42, mornings: 1, drunk: 650 } })
}

test "playing a morning again leaves the best season unsaved until its first move" {
  set_time_limit(960s)
  tab = open_with_unsaved_season()
  for button in ["Play it again", "Spend a try"] { tab.click(button) }
  expect is_sun_waiting(tab) and alerts(tab) == ["Your best season isn’t saved on this device."]
  start_clock(tab)
  tab.click("Pause")
  expect alerts(tab) == []
  tab.reload()
  expect news(tab) == ["Your best season is number 42: 1 morning won, 650 drunk."]
  go_on_with_season(tab)
  expect standing(tab) == ["Morning 1 of 7", "1 spare try"]
}

test "with room again, even a loss saves a morning's best, and sets damaged bests aside" {
  set_time_limit(960s)
  damaged = `{"drunk": {"first_f`
  tab = open_small()
  tab.store(:local, "records", damaged)
  tab.reload()
  tab.set_storage_full(true)
  tab.click("Start")
  tab.key_down("up")
  hold(tab, "right", 50s)
  tab.key_up("up")
  expect alerts(tab) == [result_unsaved] and tab.stored(:local, "records") == damaged
  tab.set_storage_full(false)
  tab.click("Try again")
  start_clock(tab)
  wait(62s)
  expect tab.is_visible("Caught by the sun")
  expect tab.stored(:local, "records") == `{"drunk":{"first_fog":731}}`
  expect tab.stored(:local, "records.unread") == damaged
}
