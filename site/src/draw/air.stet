// The fog and the wind. Each wisp and streak is as strong as the weather where it's drawn, so the
// player can trust what's coming.
import browser
import ../rules/curves { ramp }
import ../rules/game { Game }
import ../rules/vector { Vector }
import ../rules/weather { fog_speed, gust_speed }
import ./camera { Camera }
import ./color { Color, Tint }
import ./ground { surface }
import ./pen { Pen, fill_circle, glow, scatter, set_stroke, stroke_line }

const fog_color = Tint(0xd9def5, 0xeee6f2, 0xfff3e2)
const grass_color = Tint(0x3d3350, 0x6a5148, 0x9a7a3c)
const blown_sand = Color(0xffdfae)

pub fn draw_behind(pen: Pen, camera: Camera, game: Game) {
  draw_wisps(pen, camera, game, spacing: 75.0, opacity: 0.5)
  draw_dust(pen, camera, game)
  draw_grass(pen, camera, game)
}

pub fn draw_in_front(pen: Pen, camera: Camera, game: Game) {
  draw_wisps(pen, camera, game, spacing: 260.0, opacity: 0.16)
  draw_motes(pen, camera, game)
  draw_streaks(pen, camera, game)
}

fn draw_wisps(pen: Pen, camera: Camera, game: Game, spacing: F64, opacity: F64) {
  for (i, x) in camera.repeats(spacing, shift: -fog_speed * F64(game.tick), margin: 200.0) {
    swell = 12.0 * (F64(game.tick) * 0.012 + F64(i)).sin()
    center = Vector(x, swell - 95.0 - 170.0 * (F64(i) * 0.618).floor_mod(1.0))
    radii = Vector(170.0 + 100.0 * scatter(i, 2), 50.0 + 45.0 * scatter(i, 3))
    glow(pen, center, radii, fog_color.at(game.dawn()), opacity * game.fog_over(x).pow(1.5))
  }
}

fn draw_dust(pen: Pen, camera: Camera, game: Game) {
  for (i, x) in camera.repeats(70.0, shift: -gust_speed * F64(game.tick), margin: 130.0) {
    opacity = 0.6 * ramp(game.weather.wind(x), 0.35, 0.8)
    center = airflow(game, x, 10.0 + 70.0 * scatter(i, 1))
    if opacity > 0.0 {
      glow(pen, center, Vector(130.0, 65.0), Color(0xe8a062), opacity)
    }
  }
}

fn draw_motes(pen: Pen, camera: Camera, game: Game) {
  for (i, x) in camera.repeats(7.0, shift: -1.6 * fog_speed * F64(game.tick)) {
    opacity = ramp(game.fog_over(x) - scatter(i, 4), 0.0, 0.25)
    y = 7.0 * (x / 70.0 + F64(i)).sin() - 70.0 - 270.0 * scatter(i, 5)
    pen.fill_style = Color(0xffffff).css(0.6 * opacity)
    fill_circle(pen, Vector(x, y), 0.7 + 1.2 * scatter(i, 6))
  }
}

fn draw_streaks(pen: Pen, camera: Camera, game: Game) {
  for (i, x) in camera.repeats(6.0, shift: -2.2 * gust_speed * F64(game.tick), margin: 120.0) {
    wind = game.weather.wind(x)
    opacity = ramp(1.7 * wind * wind - scatter(i, 7), 0.0, 0.25)
    if opacity == 0.0 { continue }
    altitude = 5.0 + 280.0 * scatter(i, 8).powi(2)
    step = wind * (8.0 + 32.0 * scatter(i, 9))
    set_stroke(pen, blown_sand.css(0.6 * opacity), 0.8 + 1.2 * scatter(i, 10))
    stroke_line(pen, List.filled_by(4, n => airflow(game, x + step * F64(n), altitude)))
  }
}

// The wind hugs the ground when it's low, and levels out higher up.
fn airflow(game: Game, x: F64, altitude: F64) -> Vector {
  Vector(x, -altitude - game.ridge.height(x) * (1.0 - altitude / 380.0))
}

// A tuft on each flank of a crest serves as a wind sock.
fn draw_grass(pen: Pen, camera: Camera, game: Game) {
  pen.fill_style = grass_color.at(game.dawn()).css()
  for (i, x) in camera.repeats(380.0, shift: 190.0, margin: 120.0) {
    if x > game.ridge.length() { break }
    root = surface(game.ridge, x + 60.0 * (scatter(i, 11) - 0.5)) + Vector(0.0, 8.0)
    for blade in 0..11 {
      draw_blade(pen, game, root, F64(blade - 5), 55.0 + 70.0 * scatter(i, blade))
    }
  }
}

fn draw_blade(pen: Pen, game: Game, root: Vector, splay: F64, length: F64) {
  wind = game.weather.wind(root.x)
  lean = wind * (1.3 + 0.16 * (F64(game.tick) * 0.3 + 2.0 * splay).sin())
  base = root + Vector(1.6 * splay, 0.0)
  bend = base + Vector(0.0, -0.6 * length).rotated(0.06 * splay - 0.35 * lean)
  tip = base + Vector(0.0, -length).rotated(0.11 * splay * (1.0 - 0.6 * wind) - lean)
  pen.begin_path()
  pen.move_to(base.x - 1.6, base.y)
  pen.quadratic_curve_to(bend.x - 1.0, bend.y, tip.x, tip.y)
  pen.quadratic_curve_to(bend.x + 1.0, bend.y - 1.0, base.x + 1.6, base.y)
  pen.fill()
}
