import test_tabs { BrowserTab, css, wait }
import ./helpers { open_page, start_clock }

with test_tabs

type Screen = title | playing | paused | result

table after_press(screen: Screen, key: Str) -> Screen {
  :playing | "p" or "escape" => :paused
  :paused  | "p" or "escape" => :playing
  :result  | "escape"        => :title
  _        | _               => screen
}

fn open_on(screen: Screen) -> BrowserTab {
  tab = open_page()
  if screen == :title { return tab }
  tab.click("Start")
  start_clock(tab)
  if screen == :paused { tab.press("p") }
  if screen == :result { wait(62s) }
  tab
}

fn screen_of(tab: BrowserTab) -> Screen {
  if tab.is_visible("Headstand in the Fog") { return :title }
  if tab.is_visible("The sun will wait.") { return :paused }
  if tab.is_visible("Caught by the sun") { :result } else { :playing }
}

fn is_muted(tab: BrowserTab) -> Bool { tab.stored(:local, "sound") == "false" }

test "on every screen, a command's key acts just once however long it's held" {
  set_time_limit(120s)
  screen = Screen.all[each(0..Screen.all.size)]
  key = each("p", "escape", "m")
  tab = open_on(screen)
  tab.key_down(key)
  for _ in 0..4 {
    expect screen_of(tab) == after_press(screen, key) and is_muted(tab) == (key == "m")
    wait(250ms)
    tab.key_repeat(key)
  }
}

test "on every screen, the browser's own shortcuts are left to it" {
  set_time_limit(120s)
  screen = Screen.all[each(0..Screen.all.size)]
  tab = open_on(screen)
  for keys in ["ctrl+p", "meta+p", "alt+p", "ctrl+m", "meta+m", "alt+m"] {
    tab.press(keys)
    expect screen_of(tab) == screen and not is_muted(tab)
  }
}
