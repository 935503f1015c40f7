// The beetle, seen from the side. Its body is drawn around its neck, facing right.
import browser
import math { pi }
import ../rules/beetle { Beetle }
import ../rules/curves { ramp }
import ../rules/drop { Drop }
import ../rules/game { Game }
import ../rules/spot { mouth, rim }
import ../rules/vector { Vector }
import ./color { Color, Tint }
import ./ground { surface }
import ./pen { Pen, fill_circle, fill_oval, glow, set_fade, set_stroke, stroke_line }

const sheen = Tint(0x5b6796, 0x7d7396, 0xa8866c)
const stride = 64.0

// `foot` is how far ahead of the beetle the foot rests, and `bend` is the side that the knee is on.
data Leg { hip: Vector, foot: F64, bone: F64, bend: F64, phase: F64 }

const legs = [
  Leg { hip: Vector(2.0, 11.0), foot: 72.0, bone: 29.0, bend: -1.0, phase: 0.0 },
  Leg { hip: Vector(-22.0, 16.0), foot: -16.0, bone: 39.0, bend: 1.0, phase: 0.5 },
  Leg { hip: Vector(-44.0, 19.0), foot: -84.0, bone: 56.0, bend: 1.0, phase: 0.0 },
]

fn Leg.far_twin(self) -> Leg { Leg { ..self, foot: @foot + 12.0, phase: @phase + 0.5 } }

data Pose { neck: Vector, angle: F64 }

fn pose(game: Game, beetle: Beetle) -> Pose {
  tremble = (F64(game.tick) * 0.7).sin() * (6.0 * beetle.unsteadiness() + 9.0 * beetle.dizziness())
  ground_angle = game.ridge.downhill(beetle.x).to_radians()
  neck = Vector(42.0 - 0.3 * F64(beetle.tilt), -42.0 + 18.0 * (pi * beetle.dizziness()).sin())
  Pose {
    neck: surface(game.ridge, beetle.x) + neck.rotated(ground_angle),
    angle: ground_angle + (F64(beetle.tilt) + tremble).to_radians(),
  }
}

pub fn draw(pen: Pen, game: Game, beetle: Beetle) {
  body = pose(game, beetle)
  for leg in legs { draw_leg(pen, game, beetle, body, leg.far_twin(), "#2c2740") }
  for leg in legs { draw_leg(pen, game, beetle, body, leg, "#14121f") }

  pen.save()
  pen.translate(body.neck.x, body.neck.y)
  pen.rotate(body.angle)
  draw_feelers(pen, game, beetle)
  draw_body(pen, sheen.at(game.dawn()))
  for drop in game.shell.drops { draw_bead(pen, drop) }
  pen.restore()
}

// A foot stays planted for half of each stride, and swings forward in the other half.
fn place_foot(game: Game, beetle: Beetle, leg: Leg) -> Vector {
  strides = beetle.x / stride + leg.phase
  swing = ramp(strides.floor_mod(1.0), 0.5, 1.0)
  x = (strides.floor() + swing - leg.phase + 0.25) * stride + leg.foot
  lift = 11.0 * (pi * swing).sin() * min(beetle.pace.abs(), 1.0)
  surface(game.ridge, x) - Vector(0.0, lift)
}

fn draw_leg(pen: Pen, game: Game, beetle: Beetle, body: Pose, leg: Leg, color: Str) {
  hip = body.neck + leg.hip.rotated(body.angle)
  foot = place_foot(game, beetle, leg)
  ankle = foot + Vector(8.0 * leg.bend, -4.0)
  span = ankle - hip
  knee_angle = min(span.length() / (2.0 * leg.bone), 0.98).acos()
  knee = hip + (span * (0.5 / knee_angle.cos())).rotated(leg.bend * knee_angle)
  set_stroke(pen, sheen.at(game.dawn()).css(0.5), 6.5)
  stroke_line(pen, [hip, knee])
  set_stroke(pen, color, 5.0)
  stroke_line(pen, [hip, knee])
  set_stroke(pen, color, 2.8)
  stroke_line(pen, [knee, ankle, foot])
}

fn draw_feelers(pen: Pen, game: Game, beetle: Beetle) {
  set_stroke(pen, "#14121f", 1.8)
  for side in [0.0, 0.45] {
    sway = 0.12 * (F64(game.tick) * 0.08 + 5.0 * side).sin()
    angle = sway - side - F64(beetle.tilt).to_radians() - F64(game.wind()) / 160.0
    curve = List.filled_by(7, i => Vector(7.0 * F64(i), F64(i) * (0.6 * F64(i) - 5.0)))
    stroke_line(pen, curve.map(point => Vector(35.0, -2.0) + point.rotated(angle)))
  }
}

fn draw_body(pen: Pen, light: Color) {
  draw_segment(pen, Vector(27.0, 3.0), Vector(14.0, 11.0), light)
  draw_segment(pen, Vector(3.0, -2.0), Vector(20.0, 18.0), light)
  draw_segment(pen, Vector(-58.0, -7.0), Vector(56.0, 32.0), light)
  set_stroke(pen, light.css(0.45), 1.0)
  for height in [8.0, 17.0, 25.0] {
    pen.begin_path()
    pen.ellipse(-58, -7, 54, height, 0, pi, 0)
    pen.stroke()
  }

  glow(pen, Vector(-52.0, -28.0), Vector(36.0, 9.0), Color(0xffffff), 0.35)
  pen.fill_style = "#f4efe6"
  fill_circle(pen, Vector(31.0, 0.0), 4.0)
  pen.fill_style = "#0b0a14"
  fill_circle(pen, Vector(32.0, -0.6), 2.4)
}

fn draw_segment(pen: Pen, center: Vector, radii: Vector, light: Color) {
  shade = Color(0x0b0a14)
  set_fade(pen, center.y - radii.y, light.toward(shade, 0.4).css(), center.y + 4.0, shade.css())
  fill_oval(pen, center, radii.x, radii.y)
}

// These are the same drops as in the close-up, with the far side's folded onto the near.
fn draw_bead(pen: Pen, drop: Drop) {
  x = -114.0 + 152.0 * F64(drop.spot.along) / F64(mouth)
  back_height = 32.0 * max(1.0 - ((x + 58.0) / 56.0).powi(2), 0.05).sqrt()
  center = Vector(x, -7.0 - back_height * (1.6 * F64(drop.spot.across) / F64(rim)).cos())
  radius = drop.radius() / 85.0
  pen.fill_style = "rgb(160 222 255 / 0.75)"
  fill_circle(pen, center, radius)
  pen.fill_style = "white"
  fill_circle(pen, center - Vector(0.3, 0.3) * radius, 0.35 * radius)
}
