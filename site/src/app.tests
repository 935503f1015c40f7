import test_tabs { BrowserTab, TestColor, css, wait }
import ./helpers/steps { hold, open_game, open_page, stand_on_first_crest, start_clock }

with test_tabs

// The scene is 947 by 800 pixels, so a pixel is a length of the ridge. The beetle is at x = 284,
// the hollows are at y = 608, and the great dune's peak is at (644, 296).
fn pixel(tab: BrowserTab, x: F64, y: F64) -> TestColor { tab.color_at(css("#scene"), x, y) }

fn is_black(color: TestColor) -> Bool { color.r + color.g + color.b < 180 }

fn is_sunlight(color: TestColor) -> Bool { color.r > 245 and color.g > 240 and color.b > 220 }

test "the page opens on red sand under a night sky" {
  tab = open_page()
  sky = pixel(tab, 400.0, 20.0)
  sand = pixel(tab, 400.0, 660.0)
  expect sky.b > sky.r and sand.r > sand.b
}

test "a bank of fog whitens the sky as it arrives" {
  tab = open_page()
  clear = pixel(tab, 60.0, 380.0)
  wait(8s)
  expect pixel(tab, 60.0, 380.0).g > clear.g + 25
}

test "it's the beetle's rear that goes up, and not its head" {
  tab = open_game()
  expect is_black(pixel(tab, 230.0, 565.0)) and not is_black(pixel(tab, 270.0, 490.0))
  hold(tab, "up", 1s)
  expect is_black(pixel(tab, 270.0, 490.0)) and not is_black(pixel(tab, 340.0, 490.0))
}

test "the sun hides behind the dune, and clears it as the clock runs out" {
  set_time_limit(120s)
  tab = open_game()
  start_clock(tab)
  wait(44s)
  expect not is_sunlight(pixel(tab, 644.0, 292.0))
  wait(14s)
  expect is_sunlight(pixel(tab, 644.0, 292.0)) and not is_sunlight(pixel(tab, 644.0, 219.0))
  wait(2s)
  expect is_sunlight(pixel(tab, 644.0, 219.0)) and not is_sunlight(pixel(tab, 644.0, 213.0))
}

test "a crust that has crumbled leaves open air" {
  tab = open_game()
  stand_on_first_crest(tab, 0s)
  crust = pixel(tab, 284.0, 525.0)
  wait(15s)
  hold(tab, "left", 750ms)

  // The beetle has fallen back by 54 and walked back by 118, so the crest is that far to the right.
  air = pixel(tab, 456.0, 525.0)
  expect crust.r > crust.b + 30 and air.r < air.b + 30
}

test "a crest that's drunk dry turns pale and loses its fog, and the next one doesn't" {
  set_time_limit(120s)
  tab = open_game()
  crouched = crest_colors(tab, "down")
  tab.click("Pause")
  tab.click("Start over")
  drained = crest_colors(tab, "up")
  expect drained.sand.b > crouched.sand.b + 80 and drained.next_sand == crouched.next_sand
  expect drained.air.b < crouched.air.b - 15 and drained.next_air == crouched.next_air
}

data CrestColors { sand: TestColor, air: TestColor, next_sand: TestColor, next_air: TestColor }

// Stands past the first crust with this key held, until a late bank of fog is passing.
fn crest_colors(tab: BrowserTab, key: Str) -> CrestColors {
  hold(tab, "right", 3s)
  hold(tab, key, 750ms)
  wait(50s)
  CrestColors {
    sand: pixel(tab, 100.0, 640.0),
    air: pixel(tab, 60.0, 420.0),
    next_sand: pixel(tab, 860.0, 640.0),
    next_air: pixel(tab, 860.0, 420.0),
  }
}
