// The close-up of the beetle's back, head down. It's drawn in micrometers from the tip of the rear.
import browser
import ../rules/curves { ramp }
import ../rules/game { Game }
import ../rules/spot { Spot, bumps, half_width }
import ../rules/vector { Vector }
import ./bead
import ./color { Color, Tint }
import ./effects { Effects }
import ./pen {
  Pen, fill_circle, fit_to_screen, glow, scatter, set_fade, set_stroke, stroke_line, trace_line,
  trace_oval,
}

const upper_air = Tint(0x3a4070, 0x5d5688, 0x8a84a4)
const lower_air = Tint(0x6b5a80, 0xa06c78, 0xd9925e)
const sheen = Color(0x8f9bd0)

// This much of the world always fits on the canvas.
const frame = Vector(7700.0, 12_000.0)
const frame_center = Vector(0.0, 5200.0)

pub fn draw(pen: Pen, game: Game, effects: Effects) {
  screen = fit_to_screen(pen)
  draw_backdrop(pen, screen, game)

  scale = min(screen.x / frame.x, screen.y / frame.y)
  pen.transform(scale, 0, 0, scale, screen.x / 2.0, screen.y / 2.0)
  if not Window.matches_media("(prefers-reduced-motion: reduce)") { pen.rotate(sway(game)) }
  pen.translate(-frame_center.x, -frame_center.y)
  for side in [-1.0, 1.0] { draw_limbs(pen, game, side) }
  draw_head(pen)
  draw_back(pen)
  for drop in game.shell.drops { bead.draw_trail(pen, drop) }
  for drop in game.shell.drops { bead.draw(pen, drop, drop.spot.point()) }
  effects.draw_on_shell(pen)
}

fn sway(game: Game) -> F64 {
  (F64(game.tick) * 0.55).sin()
    * (0.025 * game.beetle.unsteadiness() + 0.1 * game.beetle.dizziness().powi(2))
}

// The fog streams past out of focus, and there's more of it the thicker it is.
fn draw_backdrop(pen: Pen, screen: Vector, game: Game) {
  set_fade(pen, 0.0, upper_air.at(game.dawn()).css(), screen.y, lower_air.at(game.dawn()).css())
  pen.fill_rect(0, 0, screen.x, screen.y)
  fog = F64(game.fog()) / 100.0
  for i in 0..46 {
    down = (scatter(i, 1) - F64(game.tick) * (0.001 + 0.002 * scatter(i, 2))).floor_mod(1.2) - 0.1
    pen.fill_style = Color(0xe6ecff).css(0.13 * ramp(fog - scatter(i, 3), -0.1, 0.2))
    center = Vector(scatter(i, 4) * screen.x, down * screen.y)
    fill_circle(pen, center, screen.y * (0.01 + 0.05 * scatter(i, 2)))
  }
}

// The body's left side mirrors its right. `swing` is how far the joint moves in a stride.
table Limb | root: Vector        | joint: Vector        | tip: Vector          | width: F64 | swing: F64 {
  hind     | Vector(2400, 4600)  | Vector(3600, 2800)   | Vector(3300, -1400)  | 330        | 330
  middle   | Vector(2200, 6300)  | Vector(3600, 6300)   | Vector(5000, 8200)   | 300        | -330
  front    | Vector(1400, 8200)  | Vector(2900, 8700)   | Vector(3300, 11_400) | 280        | 330
  feeler   | Vector(700, 9900)   | Vector(1500, 10_250) | Vector(2100, 11_000) | 120        | 60
  palp     | Vector(380, 10_050) | Vector(400, 10_420)  | Vector(170, 10_600)  | 170        | 0
}

fn draw_limbs(pen: Pen, game: Game, side: F64) {
  pen.save()
  pen.scale(side, 1)
  for limb in Limb.all {
    joint = limb.joint + Vector(0.0, limb.swing * side * (game.beetle.x / 10.0).sin())
    set_stroke(pen, "#181627", limb.width)
    stroke_line(pen, [limb.root, joint])
    pen.line_width = 0.55 * limb.width
    stroke_line(pen, [joint, limb.tip])
  }

  pen.restore()
}

fn draw_head(pen: Pen) {
  trace_oval(pen, Vector(0.0, 9400.0), 1150.0, 850.0)
  paint_plate(pen, Vector(-300.0, 9500.0), 1300.0)
  for side in [-1.0, 1.0] {
    pen.fill_style = "#f4efe6"
    fill_circle(pen, Vector(side * 860.0, 9680.0), 260.0)
    pen.fill_style = "#0b0a14"
    fill_circle(pen, Vector(side * 800.0, 9610.0), 155.0)
  }

  trace_oval(pen, Vector(0.0, 8150.0), 1950.0, 980.0)
  paint_plate(pen, Vector(-600.0, 8400.0), 2100.0)
}

fn draw_back(pen: Pen) {
  edge = List.filled_by(78, i => {
    share = ramp(F64(i), 0.0, 77.0)
    width = 1.09 * half_width((7700.0 * share).to_int_clamped()) * (1.0 - share.powi(24)).sqrt()
    Vector(width, 8240.0 * share - 240.0)
  })

  trace_line(pen, edge + edge.reversed().map(point => Vector(-point.x, point.y)))
  paint_plate(pen, Vector(-900.0, 2700.0), 5400.0)

  for across in -800..=800 by 200 {
    set_stroke(pen, "rgb(4 4 12 / 0.5)", if across == 0 { 80.0 } else { 34.0 })
    stroke_line(pen, List.filled_by(40, i => Spot { across, along: 5 * i * i }.point()))
  }

  for bump in bumps {
    pen.fill_style = "rgb(4 4 12 / 0.55)"
    fill_circle(pen, bump.point() + Vector(30.0, 45.0), 165.0)
    pen.fill_style = sheen.css(0.26)
    fill_circle(pen, bump.point(), 150.0)
  }
}

// Fills the current path as a glossy piece of armor.
fn paint_plate(pen: Pen, highlight: Vector, reach: F64) {
  gloss = pen.create_radial_gradient(highlight.x, highlight.y, 0, highlight.x, highlight.y, reach)
  gloss.add_color_stop(0, "#383e60")
  gloss.add_color_stop(1, "#0b0a16")
  pen.fill_style = gloss
  pen.fill()
  set_stroke(pen, sheen.css(0.4), 36.0)
  pen.stroke()
}
