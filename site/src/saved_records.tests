import test_tabs { css }
import ./helpers/screen { figures, readings, stars_on_title }
import ./helpers/steps { hold, open_game, open_page, run_home, stand_on_first_crest }

with test_tabs

test "a win is remembered after a reload, beside the other mornings' records" {
  set_time_limit(120s)
  tab = open_game()
  tab.store(:local, "records", `{"drunk": {"wisps": 560}}`)
  stand_on_first_crest(tab, 44s)
  run_home(tab)
  drunk = figures(tab)[2]
  tab.reload()
  expect tab.has_text(css(".forecast"), "Your best is {drunk}.")
  expect tab.name_of(css("[aria-pressed=true] .stars")) == "1 of 3 stars"
  tab.click(css("button", text: "Wisps"))
  expect tab.has_text(css(".forecast"), "Your best is 560.")
  expect tab.name_of(css("[aria-pressed=true] .stars")) == "2 of 3 stars"
}

test "records that are damaged don't stop the game" {
  tab = open_page()
  tab.store(:local, "records", each(`{"drunk": {"first_f`, `{"drunk": {"first_fog": "lots"}}`))
  tab.reload()
  expect tab.name_of(css("[aria-pressed=true] .stars")) == "0 of 3 stars"
  tab.click("Start")
  expect readings(tab) == ["0 / 400", "23 cm", "60 s"]
}

test "one damaged record doesn't hide the others, and a win keeps them" {
  set_time_limit(120s)
  tab = open_page()
  tab.store(:local, "records", `{"drunk": {"first_fog": 900, "sea_wind": "lots", "gale": 510}}`)
  tab.reload()
  expect stars_on_title(tab) == ["2", "0", "0", "0", "3"]
  tab.click(css("button", text: "Sea wind"))
  tab.click("Start")
  tab.key_down("up")
  hold(tab, "right", 72s)
  expect tab.is_visible("Home before the sun")
  drunk = figures(tab)[2]
  tab.reload()
  for (morning, best) in [("First fog", 900), ("Sea wind", drunk), ("Gale", 510)] {
    tab.click(css("button", text: morning))
    expect tab.has_text(css(".forecast"), "Your best is {best}.")
  }
}

test "saved text that can't be read at all is set aside by the next win" {
  set_time_limit(120s)
  tab = open_game()
  tab.store(:local, "records", `{"drunk": {"first_f`)
  tab.key_down("up")
  hold(tab, "right", 50s)
  expect tab.stored(:local, "records") == `{"drunk":{"first_fog":731}}`
  expect tab.stored(:local, "records.unread") == `{"drunk": {"first_f`
}

test "a win is still shown when there's no room to save it" {
  set_time_limit(120s)
  tab = open_game()
  tab.set_storage_full(true)
  stand_on_first_crest(tab, 44s)
  run_home(tab)
  expect tab.is_visible("Home before the sun") and tab.stored(:local, "records") is none
}
