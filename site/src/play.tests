import random
import test_tabs { BrowserTab, css, wait }
import ./helpers/screen { figures, has_tilt, is_paused, is_sun_waiting, readings }
import ./helpers/steps { hold, open_game, open_page }
import ./rules/beetle { Input }

with test_tabs

test "Gale stands still through a long wait, the sound and a pause, and runs from the first tap" {
  set_time_limit(120s)
  tab = open_page()
  tab.click(css("button", text: "Gale"))
  tab.click("Start")
  wait(90s)
  expect readings(tab) == ["0 / 350", "46 cm", "80 s"] and figures(tab)[0] == 0
  expect is_sun_waiting(tab) and tab.has_text(css(".advice"), "Get low and walk right")
  for key in ["m", "p", "p"] { tab.press(key) }
  wait(5s)
  expect readings(tab) == ["0 / 350", "46 cm", "80 s"] and figures(tab)[0] == 0
  expect is_sun_waiting(tab)
  tab.press("down")
  wait(1s)
  expect readings(tab)[2] == "79 s" and not is_sun_waiting(tab)
  wait(4s)
  expect readings(tab)[2] == "75 s"
}

// Plays out First fog with → and ↑ held, and then lets them go.
fn expect_the_usual_win(tab: BrowserTab) {
  wait(50s)
  expect figures(tab)[2] == 731
  expect tab.has_text(css("dialog p"), "You had 13 seconds to spare, after 1 stumble.")
  for key in ["right", "up"] { tab.key_up(key) }
}

fn expect_to_wait(tab: BrowserTab, first_readings: List<Text>) {
  wait(3s)
  expect readings(tab) == first_readings and is_sun_waiting(tab)
}

test "a wait before the first move changes nothing, and each new beginning waits again" {
  set_time_limit(240s)
  tab = open_page()
  for key in ["right", "up"] { tab.key_down(key) }
  tab.click("Start")
  expect_the_usual_win(tab)
  tab.click("Try again")
  expect_to_wait(tab, ["0 / 400", "23 cm", "60 s"])
  hold(tab, "right", 2s)
  tab.click("Pause")
  tab.click("Start over")
  expect_to_wait(tab, ["0 / 400", "23 cm", "60 s"])
  wait(27s)
  for key in ["right", "up"] { tab.key_down(key) }
  expect_the_usual_win(tab)
  tab.click("Next: Sea wind")
  expect_to_wait(tab, ["0 / 300", "31 cm", "70 s"])
}

test "after random steps the account adds up, and a morning can still be played" {
  set_time_limit(240s)
  (width, height) = each((1280, 800), (360, 640))
  simulate(only: [], () => {
    tab = open_game()
    tab.resize(width, height)
    for _ in 0..4 {
      tab.run_random_steps(8)
      shown = figures(tab)
      expect shown[0] == shown[1..].sum()
    }

    tab.reload()
    tab.click("Start")
    hold(tab, "up", 500ms)
    expect has_tilt(tab, 30)
  })
}

// What the page should be doing, kept without any of its state or its controls.
data Model {
  game: Game = Game(:first_fog),
  keys: List<Text> = [],
  // The test's browser takes these to be down still, and has to lift one before it can press it.
  let_go_elsewhere: Set<Text> = Set(),
  is_paused: Bool = false,
  has_moved: Bool = false,
}

fn Model.holds(self, arrow: Str, letter: Str) -> Bool { @keys.has(arrow) or @keys.has(letter) }

fn Model.input(self) -> Input {
  var input = Input {}
  if @holds("left", "a") != @holds("right", "d") {
    input.walk = if @holds("left", "a") { :back } else { :forward }
  }

  if @holds("up", "w") { input.lift = :raise }
  if @holds("down", "s") { input.lift = :lower }
  input
}

fn toggle_key(tab: BrowserTab, edit model: Model, key: Str) {
  if model.keys.has(key) {
    tab.key_up(key)
    model.keys.retain(other => other != key)
  } else {
    if model.let_go_elsewhere.swap_remove(key) { tab.key_up(key) }
    tab.key_down(key)
    model.keys.push(key)
  }
}

// Keys are let go while the player is away, and the page isn't told.
fn go_away(tab: BrowserTab, edit model: Model) {
  tab.hide()
  tab.show()
  for key in model.keys { _ = model.let_go_elsewhere.add(key) }
  model.keys.clear()
}

fn pause_somehow(tab: BrowserTab, edit model: Model, edit rng: random.Rng) {
  match rng.below(4) {
    0 => tab.press("p")
    1 => tab.press("escape")
    2 => tab.click("Pause")
    else => go_away(tab, edit model)
  }

  model.is_paused = true
}

fn go_on_somehow(tab: BrowserTab, edit model: Model, edit rng: random.Rng) {
  match rng.below(4) {
    0 => tab.press("p")
    1 => tab.press("escape")
    2 => tab.click("Resume")
    else => {
      tab.click("Start over")
      model.game = Game(:first_fog)
      model.has_moved = false
    }
  }

  model.is_paused = false
}

const movement_keys = ["left", "right", "up", "down", "a", "d", "w", "s"]

// Lets time pass for the page and the model, and compares them.
fn expect_to_agree(tab: BrowserTab, edit model: Model, frames: Int) {
  wait(250ms * frames)
  if not model.is_paused and not model.keys.is_empty() { model.has_moved = true }
  input = model.input()
  if not model.is_paused and model.has_moved {
    for _ in 0..15 * frames { _ = model.game.advance(input) }
  }

  shell = model.game.shell
  expect is_paused(tab) == model.is_paused
  expect model.is_paused or is_sun_waiting(tab) != model.has_moved
  expect has_tilt(tab, model.game.beetle.tilt)
  expect figures(tab) == [shell.caught, shell.held(), shell.drunk, shell.spilled, shell.evaporated]
  expect readings(tab)[1..]
    == ["{model.game.centimeters_left()} cm", "{model.game.seconds_left()} s"]
}

test "through random keys and pauses, the page shows just what the rules' own game has" {
  set_time_limit(480s)
  tab = open_game()
  var rng = random.new(each(0..6)), model = Model {}
  for _ in 0..50 {
    if model.is_paused and rng.chance(0.5) {
      go_on_somehow(tab, edit model, edit rng)
    } else if model.is_paused and rng.chance(0.1) {
      go_away(tab, edit model)
    } else if not model.is_paused and rng.chance(0.2) {
      pause_somehow(tab, edit model, edit rng)
    } else {
      toggle_key(tab, edit model, movement_keys[rng.below(movement_keys.size)])
    }

    expect_to_agree(tab, edit model, 1 + rng.below(5))
  }
}

// Does something that isn't a move, and ends with the game unpaused and no key down.
fn dawdle(tab: BrowserTab, edit model: Model, edit rng: random.Rng) {
  key = movement_keys[rng.below(movement_keys.size)]
  match rng.below(5) {
    0 => tab.press("m")
    1 => tab.click("Sound")
    2 => tab.press(["x", "shift", "alt+s"][rng.below(3)])
    else => {
      pause_somehow(tab, edit model, edit rng)
      hold(tab, key, 250ms)
      go_on_somehow(tab, edit model, edit rng)
    }
  }
}

test "whatever else the player does, only a key or a pad starts a morning, however briefly held" {
  set_time_limit(480s)
  tab = open_game()
  var rng = random.new(0), model = Model {}
  for control in movement_keys.list() + ["Walk back", "Walk on", "Lower rear", "Raise rear"] {
    for _ in 0..3 {
      dawdle(tab, edit model, edit rng)
      expect_to_agree(tab, edit model, rng.below(8))
    }

    if movement_keys.has(control) { tab.press(control) } else { tab.tap(control) }
    model.has_moved = true
    tab.press("p")
    tab.press("p")
    expect_to_agree(tab, edit model, 5)
    tab.press("p")
    tab.click("Start over")
    model = Model {}
  }
}
