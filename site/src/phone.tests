// Fitting each screen on a phone, with the beetle in the clear.
import test_tabs { BoundingBox, BrowserTab, css }
import ./helpers/layout {
  expect_beetle_to_show, expect_dialog_to_fit, expect_game_to_fit, expect_to_fit, highest_crest,
  phone_windows,
}
import ./helpers/moves { follow_advice_by_touch }
import ./helpers/screen { is_sun_waiting }
import ./helpers/steps { dry_season, hold, load_season, open_phone, stand_on_first_crest }
import ./rules/advice { advise }
import ./rules/beetle { Input }
import ./rules/game { Game }
import ./rules/helpers/seasons { season_after }

with test_tabs

test "the title fits a phone either way up, whichever morning is chosen" {
  tab = open_phone(390, 800)
  tab.store(:local, "records", `{"drunk": {"first_fog": 1200, "gale": 510}}`)
  for morning in ["First fog", "Sea wind", "Thin crust", "Wisps", "Gale"] {
    tab.tap(css("button", text: morning))
    expect_title_to_fit(tab)
  }
}

fn expect_title_to_fit(tab: BrowserTab) {
  expect_to_fit(tab, ".title h1, .title header p", ".stage")
  expect_to_fit(tab, ".title h1, .title p, .title button", ".title")
}

test "even with news of a season, the title fits, and doesn't hide the beetle in any window" {
  set_time_limit(240s)
  tab = open_phone(390, 800)
  tab.store(:local, "best_season", `{"season":888,"mornings":7,"drunk":10400}`)
  tab.store(:local, "season", "damaged")
  expect tab.count(css(".news p")) == 2
  expect_title_to_fit(tab)
  expect_beetle_to_show(
    tab,
    phone_windows,
    highest_crest,
    parts: ".title h1, .title p, .title footer",
  )
}

test "the title's buttons have room for their labels, and for a thumb, in the smallest windows" {
  // The last is the narrowest that has them in one row.
  (width, height) = each((320, 568), (568, 320), (761, 560))
  tab = open_phone(width, height)
  labels = tab.bounding_boxes(css(".mornings .label"))
  for i, button in tab.bounding_boxes(css(".mornings button")) {
    expect button.height >= 44.0
      and button.width >= labels[i].width + (if width == 761 { 12.0 } else { 16.0 })
    expect labels[i].height < 24.0
  }
}

test "the pads are large enough for a thumb on the smallest phone" {
  tab = open_phone(320, 568)
  tab.tap("Start")
  pads = tab.bounding_boxes(css(".pads button"))
  expect pads.size == 4 and pads.all(pad => pad.width >= 44.0 and pad.height >= 44.0)
}

test "the warning of a gust doesn't hide the wobble's arc on the smallest phone" {
  tab = open_phone(568, 320)
  tab.tap("Start")
  stand_on_first_crest(tab, 6500ms)
  arc = tab.color_at(css("#scene"), 70.0, 95.0)
  expect arc.r > 230 and arc.b < 130 and tab.has_text(css(".advice"), "Gust!")
  scene = tab.bounding_box(css("#scene"))
  pixel = BoundingBox { x: scene.x + 70.0, y: scene.y + 95.0, width: 1.0, height: 1.0 }
  expect not tab.bounding_box(css(".advice")).overlaps(pixel)
}

test "nothing covers the beetle or its arc in any window, even with long advice" {
  set_time_limit(240s)
  tab = open_phone(390, 800)
  tab.tap("Start")
  hold(tab, "right", 15s)
  expect tab.has_text(css(".advice.urgent"), "too thirsty to go in. Get low and walk left")
  expect_beetle_to_show(tab, phone_windows, highest_crest)
  expect_game_to_fit(tab)
}

test "after hurrying home on Wisps, the beetle is told that the fog is gone, and isn't covered" {
  set_time_limit(240s)
  tab = open_phone(390, 800)
  tab.tap(css("button", text: "Wisps"))
  tab.tap("Start")
  var game = Game(:wisps)
  hold(tab, "right", 24s)
  for _ in 0..24 * 60 { _ = game.advance(Input { walk: :forward }) }
  while game.outcome() is none and advise(game) != :fog_gone {
    follow_advice_by_touch(tab, edit game)
  }

  expect tab.has_text(css(".advice.urgent"), "The fog here is gone.")
  expect_beetle_to_show(tab, phone_windows, 0.0)
  expect_game_to_fit(tab)
}

test "nothing covers the beetle in any window while it waits in the first hollow" {
  set_time_limit(240s)
  tab = open_phone(390, 800)
  tab.tap("Start")
  expect is_sun_waiting(tab)
  expect_beetle_to_show(tab, phone_windows, 0.0)
}

test "all of a season's end can be read on a phone either way up, and each button reached" {
  set_time_limit(120s)
  (width, height) = each((320, 568), (568, 320))
  button = each("New season", "Back to the title")
  tab = open_phone(width, height)
  load_season(tab, season_after(42, [650, 900, 200, 520, 610, 380, 700]))
  expect tab.count(css("dialog tbody td")) == 21
  expect_dialog_to_fit(tab)
  tab.resize(width, height)
  tab.tap(button)
  expect not tab.is_visible("Season survived")
}

test "in a season, nothing covers the beetle or its arc in any window" {
  set_time_limit(240s)
  tab = open_phone(390, 800)
  load_season(tab, season_after(42, [650, 900]))
  tab.tap(dry_season)
  tab.tap("Start morning 3")
  expect_beetle_to_show(tab, phone_windows, 0.0)
  hold(tab, "right", 15s)
  expect tab.has_text(css(".advice.urgent"), "too thirsty to go in. Get low and walk left")
  expect_beetle_to_show(tab, phone_windows, highest_crest)
}
