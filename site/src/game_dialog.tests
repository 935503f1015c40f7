import test_tabs { BrowserTab, css, wait }
import ./helpers/steps { load_season, open_game, open_page, open_season_menu, start_clock }
import ./rules/helpers/seasons { season_after }

with test_tabs

fn click_outside(tab: BrowserTab) {
  tab.point_at(css("dialog"), -40.0, -40.0)
  tab.pointer_down()
  tab.pointer_up()
}

test "a click outside closes a pause or a season's menu, but not a result or a season's end" {
  set_time_limit(120s)
  (label, stays_open) = each(
    ("Paused", false),
    ("Dry season", false),
    ("The morning is over", true),
    ("The season is over", true),
  )
  tab = if label is "Paused" | "The morning is over" { open_game() } else { open_page() }
  match label {
    "Paused" => tab.press("p")
    "Dry season" => open_season_menu(tab)
    "The morning is over" => {
      start_clock(tab)
      wait(62s)
    }
    else => load_season(tab, season_after(42, List.filled(7, 650)))
  }

  expect tab.name_of(css("dialog")) == label
  click_outside(tab)
  expect tab.is_visible(css("dialog")) == stays_open
}
