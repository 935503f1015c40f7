// Beginning another season while one may still be in play.
import json
import test_tabs { BrowserTab, wait }
import ./helpers/moves { win }
import ./helpers/screen { readings, standing, was_stopped }
import ./helpers/steps {
  begin_season, go_on_with_season, load_season, open_page, open_season_menu, start_clock,
}
import ./rules/helpers/seasons { next_of, on_last_try, season_game }
import ./rules/season { Season }

with test_tabs

const question = "Give up season 42?"
const may_be_open = "Its morning may still be open elsewhere, and beginning another season ends it."

// Season 42's second morning waits for its first move, with no spare tries.
fn open_on_last_try() -> BrowserTab {
  tab = open_page()
  load_season(tab, on_last_try([736]))
  go_on_with_season(tab)
  tab
}

fn move_and_pause(tab: BrowserTab) {
  start_clock(tab)
  tab.press("p")
}

// Goes from a season's end as far as Begin leads.
fn choose_season_seven(tab: BrowserTab) {
  tab.click("New season")
  tab.type("Season number", "7")
  tab.click("Begin")
}

test "a second window asks before it replaces a paused last try, which can then still be won" {
  set_time_limit(480s)
  first = open_on_last_try()
  move_and_pause(first)
  second = open_page()
  choose_season_seven(second)
  expect second.is_visible(question) and second.is_visible(may_be_open)
  second.click("Keep it")
  second.close()
  first.click("Resume")
  win(first, season_game(2, 236, spare_tries: 0), 400)
  expect first.is_visible(
    "Morning 3 of 7 has a thirst of 364, with 136 in reserve. No spare tries left."
  )
  first.reload()
  go_on_with_season(first)
  expect standing(first) == ["Morning 3 of 7", "No spare tries"] and readings(first)[0] == "0 / 364"
}

test "accepting begins the other season, and stops the paused morning with the reason" {
  set_time_limit(120s)
  first = open_on_last_try()
  move_and_pause(first)
  second = open_page()
  choose_season_seven(second)
  second.click("Give it up")
  wait(250ms)
  expect standing(second) == ["Morning 1 of 7", "3 spare tries"] and was_stopped(first)
  expect second.stored(:local, "season")?.contains(`"number":7,`) == true
}

// What becomes of a last try after its first move.
type Fate = paused | reloaded | closed | watched | quit | started_over | caught

test "Begin asks just when the last try hasn't been lost, quit or started over" {
  set_time_limit(480s)
  fate = Fate.all[each(0..Fate.all.size)]
  first = open_on_last_try()
  if fate == :watched {
    // This window waits on the same try, and is stopped by the first's move.
    watcher = open_page()
    go_on_with_season(watcher)
    start_clock(first)
    wait(250ms)
    expect was_stopped(watcher)
    watcher.close()
  }

  move_and_pause(first)
  match fate {
    :paused | :watched => {}
    :reloaded => first.reload()
    :closed => first.close()
    :quit => first.click("Quit")
    :started_over => first.click("Start over")
    :caught => {
      first.click("Resume")
      wait(76s)
      first.click("See how the season went")
    }
  }

  tab = if fate is :paused | :closed | :watched { open_page() } else { first }
  expect tab.is_visible("You won 1 of 7 mornings in season 42.")
  choose_season_seven(tab)
  if fate is :paused | :reloaded | :closed | :watched {
    expect tab.is_visible(question) and tab.is_visible(may_be_open)
    tab.click("Give it up")
  }

  expect standing(tab) == ["Morning 1 of 7", "3 spare tries"]
}

// Why a window that's beginning a season doesn't show the one that another has saved.
type Blindness = missed_the_news | own_is_unsaved | own_is_unsaved_and_over | was_already_asking

test "a season that another window saved is asked about, even if this one hasn't shown it" {
  set_time_limit(240s)
  blindness = Blindness.all[each(0..Blindness.all.size)]
  var other = Season(9)
  for _ in 0..each(0, 4) { expect other.take_try(next_of(other)) }

  // An end that hadn't been seen would take the place of the question.
  other.see_end()
  saved = json.encode(other)
  tab = open_page()
  match blindness {
    :missed_the_news => {
      open_season_menu(tab)
      tab.store(:local, "season", saved, is_heard: false)
      tab.click("Begin")
    }
    :own_is_unsaved => {
      begin_unsaved(tab, saved)
      for button in ["Pause", "Quit"] { tab.click(button) }
      open_season_menu(tab)
      choose_season_seven(tab)
      give_up_own(tab)
    }
    :own_is_unsaved_and_over => {
      begin_unsaved(tab, saved)
      for _ in 0..4 {
        move_and_pause(tab)
        tab.click("Start over")
      }

      choose_season_seven(tab)
    }
    :was_already_asking => {
      load_season(tab, Season(42))
      open_season_menu(tab)
      choose_season_seven(tab)
      tab.store(:local, "season", saved)
      give_up_own(tab)
    }
  }

  expect tab.is_visible("Give up season 9?") and tab.stored(:local, "season") == saved
  tab.click("Keep it")
  expect tab.stored(:local, "season") == saved
}

// Begins season 42 with storage full. Another window then makes room, and saves this text.
fn begin_unsaved(tab: BrowserTab, other_season: Str) {
  tab.set_storage_full(true)
  begin_season(tab, "42")
  tab.set_storage_full(false)
  tab.store(:local, "season", other_season)
}

fn give_up_own(tab: BrowserTab) {
  expect tab.is_visible(question)
  tab.click("Give it up")
  wait(1s)
}
