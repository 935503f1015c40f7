// The ridge, with its crusts and the burrow.
import browser
import math { pi }
import ../rules/curves { hump, mix, ramp }
import ../rules/game { Game }
import ../rules/ridge { Crest, Ridge, crest_spacing, crust_reach }
import ../rules/vector { Vector }
import ./camera { Camera }
import ./color { Color, Tint }
import ./pen { Pen, fill_oval, fill_polygon, glow, scatter, set_fade, set_stroke, stroke_line }

pub const crust_color = Tint(0xc9a08e, 0xe9b78f, 0xffdca4)
const sand = Tint(0x9a5f56, 0xc9744c, 0xf29a4a)
const dry_sand = Tint(0xd8cbc8, 0xf0dfc8, 0xfff3d6)
const deep_sand = Tint(0x35223a, 0x532c38, 0x8a3f2c)
const door_radii = Vector(66.0, 91.0)

pub fn surface(ridge: Ridge, x: F64) -> Vector { Vector(x, -ridge.height(x)) }

pub fn draw(pen: Pen, camera: Camera, game: Game) {
  dawn = game.dawn()
  skyline = camera.repeats(10.0).map(((_, x)) => surface(game.ridge, x))
  draw_burrow(pen, game)
  set_fade(pen, -120.0, sand.at(dawn).css(), camera.bottom(), deep_sand.at(dawn).css())
  fill_polygon(pen, skyline + [camera.point(1.1, 1.0), camera.point(-0.1, 1.0)])
  for crest in game.ridge.crests {
    if crest.given > 0 { draw_dry_sand(pen, game, crest) }
  }

  set_stroke(pen, crust_color.at(dawn).css(0.6), 2.0)
  stroke_line(pen, skyline)
  draw_ripples(pen, camera, game)
  draw_grains(pen, camera, game)
  for crest in game.ridge.crests {
    if not crest.is_broken() { draw_crust(pen, game, crest) }
  }
}

// A crest pales from the top down, which shows how much of its water has gone.
fn draw_dry_sand(pen: Pen, game: Game, crest: Crest) {
  xs = List.filled_by(39, i => crest.center + crest_spacing * F64(i - 19) / 38.0)
  top = xs.map(x => Vector(x, -game.ridge.sand_height(x)))
  underside = top.map(point => {
    bed = 70.0 * hump(point.x, crest.center, crest_spacing / 2.0).sqrt()
    Vector(point.x, mix(point.y, bed, crest.dryness()))
  })

  pen.fill_style = dry_sand.at(game.dawn()).css(0.2 + 0.6 * crest.dryness())
  fill_polygon(pen, top + underside.reversed())
}

fn draw_ripples(pen: Pen, camera: Camera, game: Game) {
  pen.fill_style = deep_sand.at(game.dawn()).css(0.17)
  for (i, x) in camera.repeats(44.0, margin: 220.0) {
    top = 12.0 + 30.0 * scatter(i, 1) - game.ridge.sand_height(x)
    bend = 22.0 * (F64(i) * 0.45).sin()
    pen.begin_path()
    pen.move_to(x, top)
    pen.bezier_curve_to(x - 70.0, top + 90.0, x + bend, 130, x - 150.0, 330)
    pen.bezier_curve_to(x + bend + 34.0, 130, x - 60.0, top + 90.0, x, top)
    pen.fill()
  }
}

fn draw_grains(pen: Pen, camera: Camera, game: Game) {
  pen.fill_style = crust_color.at(game.dawn()).css(0.4)
  for (i, x) in camera.repeats(4.0) {
    depth = 5.0 + 260.0 * scatter(i, 2).powi(2)
    size = 1.0 + 1.3 * scatter(i, 3)
    pen.fill_rect(x, depth - game.ridge.sand_height(x), size, size)
  }
}

fn draw_crust(pen: Pen, game: Game, crest: Crest) {
  xs = List.filled_by(25, i => crest.center + (crust_reach + 20.0) * F64(i - 12) / 12.0)
  top = xs.map(x => surface(game.ridge, x))
  underside = List.filled_by(xs.size, i => {
    taper = ramp(F64((i - 12).abs()), 12.0, 9.5)
    base = 3.0 + 7.0 * scatter(i, 4) - game.ridge.sand_height(xs[i])
    Vector(xs[i], mix(top[i].y, base, taper))
  })

  pen.fill_style = deep_sand.at(game.dawn()).css(0.35)
  fill_polygon(pen, top + underside.reversed().map(point => point + Vector(0.0, 5.0)))
  pen.fill_style = crust_color.at(game.dawn()).css()
  fill_polygon(pen, top + underside.reversed())

  // The cracks lengthen and widen, which shows how long the crust will last.
  set_stroke(pen, deep_sand.at(game.dawn()).css(0.8), 0.7 + 2.6 * crest.damage().powi(2))
  for i in 2..23 by 2 {
    growth = 0.15 + 0.85 * ramp(crest.damage(), 0.5 * scatter(i, 5), 0.95)
    draw_crack(pen, top[i], (underside[i] - top[i]) * growth, i)
  }
}

fn draw_crack(pen: Pen, start: Vector, span: Vector, salt: Int) {
  stroke_line(pen, List.filled_by(5, i => {
    start + span * (F64(i) / 4.0) + Vector(0.4 * span.y * (scatter(i, salt) - 0.5), 1.0)
  }))
}

fn doorway(ridge: Ridge) -> Vector { Vector(ridge.length() + 130.0, 4.0) }

// Hides whatever is drawn past the far edge of the doorway.
pub fn clip_to_doorway(pen: Pen, ridge: Ridge) {
  door = doorway(ridge)
  pen.begin_path()
  pen.ellipse(door.x, door.y, door_radii.x, door_radii.y, 0, -pi / 2.0, pi / 2.0)
  pen.rect(door.x - 400.0, -300, 400, 400)
  pen.clip()
}

// The doorway lights up once the beetle has drunk enough to go in.
fn draw_burrow(pen: Pen, game: Game) {
  x = game.ridge.length()
  set_fade(pen, -130.0, sand.at(game.dawn()).css(), 150.0, deep_sand.at(game.dawn()).css())
  pen.begin_path()
  pen.move_to(x - 90.0, 4)
  pen.bezier_curve_to(x + 10.0, -10, x + 20.0, -135, x + 140.0, -135)
  pen.bezier_curve_to(x + 290.0, -135, x + 360.0, -20, x + 640.0, 4)
  pen.fill()
  set_stroke(pen, crust_color.at(game.dawn()).css(0.6), 2.0)
  pen.stroke()

  door = doorway(game.ridge)
  pen.fill_style = deep_sand.at(game.dawn()).css()
  fill_oval(pen, door - Vector(6.0, 0.0), 76.0, 100.0)
  pen.fill_style = "#160e1c"
  fill_oval(pen, door, door_radii.x, door_radii.y)
  if game.is_quenched() { glow(pen, door, Vector(90.0, 110.0), Color(0x8fe3ff), 0.7) }
}
