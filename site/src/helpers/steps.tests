// Opening the page, and getting about in it.
import json
import test_tabs { BrowserTab, css, open_blank_tab, open_tab, wait }
import ../rules/season { Season }

// At four frames a second, a whole morning is quick to play.
pub fn open_page() -> BrowserTab {
  tab = open_tab("/")
  tab.set_frame_rate(4)
  tab
}

pub fn open_phone(width: Int, height: Int) -> BrowserTab {
  tab = open_blank_tab()
  tab.add_touch_screen()
  tab.resize(width, height)
  tab.visit("/")
  tab.set_frame_rate(4)
  tab
}

pub fn open_game() -> BrowserTab {
  tab = open_page()
  tab.click("Start")
  tab
}

// Lowering a rear that's already flat starts the morning, and does nothing else.
pub fn start_clock(tab: BrowserTab) { tab.press("down") }

pub fn hold(tab: BrowserTab, key: Str, time: Duration) {
  tab.key_down(key)
  wait(time)
  tab.key_up(key)
}

pub fn stand_on_first_crest(tab: BrowserTab, time: Duration) {
  hold(tab, "right", 2250ms)
  hold(tab, "up", time)
}

pub fn run_home(tab: BrowserTab) {
  hold(tab, "down", 500ms)
  hold(tab, "right", 15s)
}

pub const dry_season = css("button", showing: "Dry season")

pub fn open_season_menu(tab: BrowserTab) { tab.click(dry_season) }

pub fn begin_season(tab: BrowserTab, number: Str, is_by_touch: Bool = false) {
  if is_by_touch { tab.tap(dry_season) } else { tab.click(dry_season) }
  tab.type("Season number", number)
  if is_by_touch { tab.tap("Begin") } else { tab.click("Begin") }
}

pub fn load_season(tab: BrowserTab, season: Season) {
  tab.store(:local, "season", json.encode(season))
  tab.reload()
}

// Goes from the title to the season's next morning.
pub fn go_on_with_season(tab: BrowserTab) {
  open_season_menu(tab)
  tab.click(css("dialog .primary"))
}
