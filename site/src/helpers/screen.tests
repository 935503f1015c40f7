// Reading what the page shows.
import test_tabs { BrowserTab, css, role }

pub fn is_sun_waiting(tab: BrowserTab) -> Bool {
  tab.is_visible("The sun is waiting for your first move.")
}

pub fn is_paused(tab: BrowserTab) -> Bool { tab.is_visible("The sun will wait.") }

pub fn is_sound_on(tab: BrowserTab) -> Bool { tab.stored(:local, "sound") != "false" }

pub fn has_tilt(tab: BrowserTab, degrees: Int) -> Bool {
  tab.name_of(css("#scene")) == "A beetle on a dune, with its rear raised {degrees}°"
}

// The water, the way to the burrow and the time to sunrise.
pub fn readings(tab: BrowserTab) -> List<Text> { tab.texts(css(".gauge strong")) }

// The units caught, and those on the shell, drunk, spilled and evaporated.
pub fn figures(tab: BrowserTab) -> List<Int> {
  tab.texts(css("aside dd")).map(text => text.to_int() else panic("{text} isn't a number"))
}

// The morning's number and the spare tries.
pub fn standing(tab: BrowserTab) -> List<Text> { tab.texts(css(".standing span")) }

pub fn buttons(tab: BrowserTab) -> List<Text> { tab.texts(css("dialog button")) }

pub fn stars_on_title(tab: BrowserTab) -> List<Text> {
  List.filled_by(
    5,
    i => tab.name_of(css(".mornings button:nth-child({i + 1}) .stars")).first_bytes(1),
  )
}

pub fn news(tab: BrowserTab) -> List<Text> { tab.texts(css(".news p")) }

pub fn was_stopped(tab: BrowserTab) -> Bool {
  tab.is_visible("That morning was stopped, since the season changed in another window.")
}

pub fn sum(tab: BrowserTab) -> List<Text> { tab.texts(css(".sum dd")) }

pub fn rows(tab: BrowserTab) -> List<Text> {
  tab.texts(css("dialog tbody td")).chunks(3).map(cells => cells.join(" "))
}

// The units drunk, used, overflowed and in reserve.
pub fn totals(tab: BrowserTab) -> List<Text> { tab.texts(css(".totals dd")) }

pub fn alerts(tab: BrowserTab) -> List<Text> { tab.texts(role(:alert)) }

pub const season_unsaved = "This season isn’t saved on this device."
pub const neither_saved = "Neither this season nor your best season is saved on this device."
