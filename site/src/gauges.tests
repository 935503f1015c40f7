import test_tabs { BrowserTab, css, wait }
import ./helpers/screen { figures, readings }
import ./helpers/steps { hold, open_game, open_page, stand_on_first_crest }

with test_tabs

fn filled(tab: BrowserTab, gauge: Str) -> F64 {
  tab.bounding_box(css("#{gauge} .track div")).width
    / tab.bounding_box(css("#{gauge} .track")).width
}

test "the gauges follow the water, the walk and the clock" {
  tab = open_game()
  expect readings(tab) == ["0 / 400", "23 cm", "60 s"]
  stand_on_first_crest(tab, 9750ms)
  drunk = figures(tab)[2]
  expect drunk > 0 and readings(tab) == ["{drunk} / 400", "20 cm", "48 s"]
  expect filled(tab, "sunrise").is_near(12.0 / 60.0, 0.01)

  // The beetle walked 3.8 cm, and a gust threw it back by half of one.
  expect filled(tab, "burrow").is_near(3.3 / 22.8, 0.01)
}

test "the advice leads a new player to a drink, and through the first gust" {
  tab = open_game()
  expect tab.has_text(css(".advice"), "Get low and walk right")
  hold(tab, "right", 2250ms)
  expect tab.has_text(css(".advice"), "Raise your rear")
  hold(tab, "up", 1s)
  expect tab.has_text(css(".advice"), "Hold it there")
  wait(4500ms)
  expect tab.has_text(css(".advice.urgent"), "Gust!")
  hold(tab, "down", 3s)
  expect tab.has_text(css(".advice"), "Raise your rear")
  expect figures(tab)[2] > 0 and figures(tab)[3] == 0
  wait(3250ms)
  expect tab.has_text(css(".advice.urgent"), "The crust is giving way")
  wait(1750ms)
  expect tab.has_text(css(".advice.urgent"), "A stumble!")
}

test "on Gale, a player who lets go when told is left to hold that stance" {
  tab = open_page()
  tab.click(css("button", text: "Gale"))
  tab.click("Start")
  hold(tab, "right", 2250ms)
  expect tab.has_text(css(".advice"), "Raise your rear")
  hold(tab, "up", 750ms)
  for _ in 0..12 {
    expect tab.texts(css(".advice")) == ["Let go now. That’s steep enough for this wind."]
    wait(250ms)
  }
}

test "the advice leads a thirsty beetle from the burrow back up to a crest" {
  set_time_limit(120s)
  tab = open_game()
  hold(tab, "right", 15s)
  expect tab.texts(css(".advice.urgent"))
    == ["You’re too thirsty to go in. Get low and walk left, back up to a crest!"]
  for _ in 0..7 {
    hold(tab, "left", 250ms)
    expect tab.texts(css(".advice"))
      == ["Get low and walk left, back up to a crest, where the fog is thickest."]
  }

  // It reaches the top just ahead of a gust.
  hold(tab, "left", 250ms)
  expect tab.has_text(css(".advice"), "Gust!")
  wait(3s)
  expect tab.has_text(css(".advice"), "Raise your rear")
}

test "the advice says to leave a crest that has run dry" {
  set_time_limit(120s)
  tab = open_game()
  stand_on_first_crest(tab, 40s)
  expect tab.texts(css(".advice.urgent")) == ["This crest has run dry. Get low and walk right!"]
}
