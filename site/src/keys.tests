import test_tabs { BrowserTab, css, wait }
import ./helpers/screen { is_paused, is_sound_on }
import ./helpers/steps { go_on_with_season, load_season, open_page, open_season_menu, start_clock }
import ./rules/helpers/seasons { season_after }

with test_tabs

type Screen = title | playing | paused | result

table after_press(screen: Screen, key: Str) -> Screen {
  :playing | "p" or "escape" => :paused
  :paused  | "p" or "escape" => :playing
  :result  | "escape"        => :title
  _        | _               => screen
}

fn open_on(screen: Screen) -> BrowserTab {
  tab = open_page()
  if screen == :title { return tab }
  tab.click("Start")
  start_clock(tab)
  if screen == :paused { tab.press("p") }
  if screen == :result { wait(62s) }
  tab
}

fn screen_of(tab: BrowserTab) -> Screen {
  if tab.is_visible("Headstand in the Fog") { return :title }
  if is_paused(tab) { return :paused }
  if tab.is_visible("Caught by the sun") { :result } else { :playing }
}

test "on every screen, a command's key acts just once however long it's held" {
  set_time_limit(120s)
  screen = Screen.all[each(0..Screen.all.size)]
  key = each("p", "escape", "m")
  tab = open_on(screen)
  tab.key_down(key)
  for _ in 0..4 {
    expect screen_of(tab) == after_press(screen, key) and is_sound_on(tab) == (key != "m")
    wait(250ms)
    tab.key_repeat(key)
  }
}

test "on every screen, the browser's own shortcuts are left to it" {
  set_time_limit(120s)
  screen = Screen.all[each(0..Screen.all.size)]
  tab = open_on(screen)
  for keys in ["ctrl+p", "meta+p", "alt+p", "ctrl+m", "meta+m", "alt+m"] {
    tab.press(keys)
    expect screen_of(tab) == screen and is_sound_on(tab)
  }
}

type SeasonDialog = chooser | progress | result | end

fn open_on_dialog(dialog: SeasonDialog) -> BrowserTab {
  tab = open_page()
  if dialog != :chooser {
    load_season(tab, season_after(42, List.filled(if dialog == :end { 7 } else { 1 }, 650)))
  }

  if dialog is :chooser | :progress { open_season_menu(tab) }
  if dialog == :result {
    go_on_with_season(tab)
    start_clock(tab)
    wait(76s)
  }

  tab
}

test "in each of a season's dialogs, M turns the sound off or on just once" {
  set_time_limit(240s)
  (dialog, heading) = each(
    (SeasonDialog.chooser, "Dry season"),
    (SeasonDialog.progress, "Season 42"),
    (SeasonDialog.result, "Caught by the sun"),
    (SeasonDialog.end, "Season survived"),
  )
  tab = open_on_dialog(dialog)
  expect dialog != :chooser or tab.is_focused("Begin")
  for is_on in [false, true] {
    tab.press("m")
    expect is_sound_on(tab) == is_on and tab.texts(css("dialog h2")) == [heading]
  }
}

test "in the field for a season's number, M types an m and leaves the sound alone" {
  tab = open_on_dialog(:chooser)
  tab.type("Season number", "")
  tab.press_in("Season number", "m")
  expect tab.value("Season number") == "m" and is_sound_on(tab)
}
