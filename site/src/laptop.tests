// Keeping the beetle in the clear in laptop and desktop windows.
import test_tabs { BoundingBox, BrowserTab, css }
import ./helpers/layout {
  expect_beetle_to_show, highest_crest, is_beetle_covered, is_inside, larger_windows, windows_where,
}
import ./helpers/screen { is_sun_waiting }
import ./helpers/steps { go_on_with_season, hold, load_season, open_page, open_phone }
import ./rules/helpers/seasons { season_after }

with test_tabs

const parts_of_title = ".title h1, .title p, .title button"

// Whether all of the title is on the screen, with no part over another.
fn is_title_readable(tab: BrowserTab, width: Int, height: Int) -> Bool {
  screen = BoundingBox { x: 0.0, y: 0.0, width: F64(width), height: F64(height) }
  boxes = tab.bounding_boxes(css(parts_of_title))
  every i, box in boxes {
    is_inside(box, screen) and not boxes[..i].any(it => it.overlaps(box))
  }
}

test "on a laptop, the title has all of its choices and keys in view, and doesn't hide the beetle" {
  set_time_limit(120s)
  tab = open_page()
  for (width, height) in [(1366, 650), (1280, 600), (1024, 600), (1536, 730), (1920, 950)] {
    tab.resize(width, height)
    expect not is_beetle_covered(tab, highest_crest, parts_of_title)
    expect is_title_readable(tab, width, height) and tab.is_visible(css(".keys"))
  }
}

test "with its longest text, the title fits and doesn't hide the beetle in any larger window" {
  set_time_limit(480s)
  has_touch = each(false, true)
  tab = if has_touch { open_phone(390, 800) } else { open_page() }
  tab.store(:local, "records", `{"drunk": {"gale": 1010}}`)
  tab.store(:local, "best_season", `{"season":888,"mornings":7,"drunk":10400}`)
  tab.store(:local, "season", "damaged")
  tab.click(css("button", text: "Gale"))
  expect tab.count(css(".news p")) == 2
  expect windows_where(tab, larger_windows, (width, height) => {
    is_beetle_covered(tab, highest_crest, parts_of_title)
      or not is_title_readable(tab, width, height)
  }) == []
}

test "in play, nothing covers the beetle or its arc in any larger window" {
  set_time_limit(480s)
  tab = open_page()
  load_season(tab, season_after(42, [650, 900]))
  go_on_with_season(tab)
  expect is_sun_waiting(tab)
  expect_beetle_to_show(tab, larger_windows, 0.0)
  tab.resize(1024, 600)
  hold(tab, "right", 15s)
  expect tab.has_text(css(".advice.urgent"), "too thirsty to go in. Get low and walk left")
  expect_beetle_to_show(tab, larger_windows, highest_crest)
}
