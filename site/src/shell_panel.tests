import test_tabs { css, wait }
import ./helpers/screen { figures }
import ./helpers/steps { hold, open_game, stand_on_first_crest }
import ./rules/beetle { Input }
import ./rules/game { Game }
import ./rules/spot { bumps }
import ./rules/vector { Vector }

with test_tabs

// The rules' own answer to `stand_on_first_crest`.
fn game_on_first_crest(seconds: Int) -> Game {
  var game = Game(:first_fog)
  for _ in 0..135 { _ = game.advance(Input { walk: :forward }) }
  for _ in 0..60 * seconds { _ = game.advance(Input { lift: :raise }) }
  game
}

test "the account starts empty, and what it shows always adds up" {
  tab = open_game()
  expect figures(tab) == [0, 0, 0, 0, 0]
  stand_on_first_crest(tab, 1s)
  for _ in 0..4 {
    wait(2s)
    shown = figures(tab)
    expect shown[0] == shown[1..].sum() > 0
  }
}

test "each figure stands by its own name" {
  tab = open_game()
  stand_on_first_crest(tab, 9s)
  shell = game_on_first_crest(9).shell
  expect tab.texts(css("aside dt"))
    == ["Units caught", "On the shell", "Drunk", "Spilled", "Evaporated"]
  expect figures(tab) == [shell.caught, shell.held(), shell.drunk, shell.spilled, shell.evaporated]
  expect Set.of(figures(tab)).size == 5
}

test "the slope says what size of bead will roll" {
  tab = open_game()
  expect tab.is_visible("Nothing rolls to the mouth")

  // The rear goes up 30°, and the ground here rises by 2°. A bump's grip is 480.
  hold(tab, "up", 500ms)
  expect tab.is_visible("Shell slope 28°") and tab.is_visible("A bead of 18 rolls off a bump")
}

test "the close-up has water wherever there's a drop, and none on a dry bump" {
  tab = open_game()
  stand_on_first_crest(tab, 5s)
  drops = game_on_first_crest(5).shell.drops
  box = tab.bounding_box(css("#close-up"))
  scale = box.width / 7700.0
  origin = Vector(box.width / 2.0, box.height / 2.0 - 5200.0 * scale)

  for drop in drops {
    edge = origin + (drop.spot.point() + Vector(0.0, 0.7 * drop.radius())) * scale
    expect tab.color_at(css("#close-up"), edge.x, edge.y).b > 150
  }

  dry = bumps
    .map(bump => bump.point())
    .filter(point => drops.all(drop => (drop.spot.point() - point).length() > 2.0 * drop.radius()))
  expect drops.size > 20 and dry.size > 2
  for point in dry {
    middle = origin + point * scale
    expect tab.color_at(css("#close-up"), middle.x, middle.y).b < 150
  }
}
