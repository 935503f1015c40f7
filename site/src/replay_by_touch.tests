// Playing a season's won morning again by touch, and never by a stray tap.
import test_tabs { BoundingBox, BrowserTab, css, wait }
import ./helpers/layout { expect_dialog_to_fit, expect_game_in_the_clear, windows_of }
import ./helpers/moves { win_first_morning }
import ./helpers/screen { buttons, is_sun_waiting, neither_saved, standing }
import ./helpers/steps { open_phone }

with test_tabs

test "with storage full, a won morning can be played again by touch, on a phone either way up" {
  set_time_limit(480s)
  (width, height) = each((320, 568), (568, 320))
  tab = open_phone(width, height)
  tab.set_storage_full(true)
  win_first_morning(tab, 520, is_by_touch: true)
  expect buttons(tab) == ["Start morning 2", "Play it again", "Back to the title"]
  for button in ["Play it again", "Keep the win", "Play it again", "Spend a try"] {
    expect tab.is_visible(neither_saved)
    expect_dialog_to_fit(tab)
    tab.resize(width, height)
    tab.tap(button)
  }

  expect standing(tab) == ["Morning 1 of 7", "2 spare tries"] and is_sun_waiting(tab)
  expect tab.is_visible(neither_saved)
  expect_game_in_the_clear(tab)
}

// Taps this point of the screen. Outside the dialog, that would do nothing.
fn tap_at(tab: BrowserTab, x: F64, y: F64) {
  box = tab.bounding_box(css("dialog"))
  if not box.overlaps(BoundingBox { x, y, width: 1.0, height: 1.0 }) { return }
  tab.finger_down(css("dialog"), x - box.x, y - box.y)
  tab.finger_up()
}

test "two slow taps on Play it again keep the win, and Spend a try can still be tapped" {
  set_time_limit(480s)
  tab = open_phone(568, 320)
  win_first_morning(tab, 520, is_by_touch: true)
  saved = tab.stored(:local, "season")
  for (width, height) in [(844, 390), (740, 360), (667, 375), (568, 320), (320, 568)] {
    tab.resize(width, height)
    box = tab.bounding_box("Play it again")
    for (across, down) in [(0.03, 0.1), (0.97, 0.1), (0.5, 0.5), (0.03, 0.9), (0.97, 0.9)] {
      (x, y) = (box.x + across * box.width, box.y + down * box.height)
      tap_at(tab, x, y)
      wait(500ms)
      expect tab.is_visible("Play morning 1 again?")
      tap_at(tab, x, y)
      wait(500ms)
      expect tab.stored(:local, "season") == saved
      if tab.is_visible("Keep the win") { tab.tap("Keep the win") }
      wait(500ms)
    }
  }

  for button in ["Play it again", "Spend a try"] { tab.tap(button) }
  expect standing(tab) == ["Morning 1 of 7", "2 spare tries"]
}

// Where this button is in windows of all shapes, from a watch's to a desktop's.
fn places_of(tab: BrowserTab, button: Str) -> List<BoundingBox> {
  widths = [240, 320, 390, 460, 519, 520, 568, 667, 844, 1000, 1366, 1920]
  heights = [240, 320, 390, 401, 520, 521, 568, 641, 950]
  windows_of(widths, heights).map(((width, height)) => {
    tab.resize(width, height)
    tab.bounding_box(button)
  })
}

// A line more or less, or scrolling, moves a button up or down, so they have to be apart sideways.
test "in any window, Spend a try is wholly to the right of where Play it again was" {
  set_time_limit(480s)
  tab = open_phone(568, 320)
  tab.set_storage_full(each(false, true))
  win_first_morning(tab, 520, is_by_touch: true)
  offers = places_of(tab, "Play it again")
  tab.tap("Play it again")
  for i, accept in places_of(tab, "Spend a try") {
    expect accept.x >= offers[i].x + offers[i].width + 4.0
  }
}
