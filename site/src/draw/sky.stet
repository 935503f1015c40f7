// All that lies behind the ridge: the sky, the sun and the far dunes.
import browser
import ../rules/curves { ramp }
import ../rules/vector { Vector }
import ./camera { Camera }
import ./color { Color, Tint }
import ./pen { Pen, fill_circle, glow, scatter, set_fade }

const zenith = Tint(0x121736, 0x2f3870, 0x5c83b8)
const horizon = Tint(0x5f5f96, 0xd590a0, 0xffd39a)
const haze = Tint(0x8a88b4, 0xcfa5b0, 0xf7cfa4)
const lit_sand = Tint(0x584470, 0xa85f62, 0xe58a4a)
const shaded_sand = Tint(0x2c2850, 0x5e3c5e, 0x9a4c40)
const sun_radius = 40.0

// The sun rises behind this dune, which is too far away to move as the beetle walks.
fn great_peak(camera: Camera) -> Vector { camera.point(0.68, 0.37) }

pub fn draw(pen: Pen, camera: Camera, dawn: F64) {
  peak = great_peak(camera)
  set_fade(pen, camera.top, zenith.at(dawn).css(), peak.y + 110.0, horizon.at(dawn).css())
  pen.fill_rect(camera.left, camera.top, camera.width, camera.height)
  draw_stars(pen, camera, dawn)
  draw_sun(pen, peak, dawn)
  draw_dune(pen, peak, 760.0, dawn, 0.42)
  draw_dune_row(pen, camera, dawn, distance: 0.9, height: -0.72 * peak.y)
  draw_dune_row(pen, camera, dawn, distance: 0.72, height: -0.46 * peak.y)
}

pub fn draw_glare(pen: Pen, camera: Camera, strength: F64) {
  sun = great_peak(camera) - Vector(0.0, sun_radius)
  glow(pen, sun, Vector(1300.0, 1300.0), Color(0xfff3cf), 0.85 * strength)
}

fn draw_stars(pen: Pen, camera: Camera, dawn: F64) {
  for i in 0..90 {
    down = 0.45 * scatter(i, 1)
    twinkle = 0.75 + 0.25 * (dawn * 150.0 + F64(i)).sin()
    pen.fill_style = Color(0xffffff).css(twinkle * ramp(dawn + down, 0.75, 0.05))
    fill_circle(pen, camera.point(scatter(i, 2), down), 0.6 + 1.2 * scatter(i, 3).powi(3))
  }
}

// The sun first shows with a quarter of the morning left, and stands on the peak at its end.
fn draw_sun(pen: Pen, peak: Vector, dawn: F64) {
  center = peak + Vector(0.0, sun_radius * (8.0 * (1.0 - dawn) - 1.0))
  glow(pen, peak + Vector(0.0, 60.0), Vector(620.0, 300.0), Color(0xffa66b), 0.2 + 0.7 * dawn)
  glow(pen, center, Vector(170.0, 170.0), Color(0xfff0c0), dawn)
  pen.fill_style = "#fffbe8"
  fill_circle(pen, center, sun_radius)
}

// A row at distance 1 would move with the camera, and one at 0 with the ridge.
fn draw_dune_row(pen: Pen, camera: Camera, dawn: F64, distance: F64, height: F64) {
  set_fade(pen, -1.2 * height, haze.at(dawn).css(0.0), -0.3 * height, haze.at(dawn).css(0.75))
  pen.fill_rect(camera.left, -1.2 * height, camera.width, 1.2 * height + 40.0)
  salt = (100.0 * distance).to_int_clamped()
  for (i, x) in camera.repeats(470.0, shift: distance * camera.left, margin: 300.0) {
    peak = Vector(x + 220.0 * scatter(i, salt), -height * (0.72 + 0.28 * scatter(i, salt + 1)))
    draw_dune(pen, peak, 470.0, dawn, distance - 0.5)
  }
}

// A dune has a lit face and a shaded one, which meet at a winding spine.
fn draw_dune(pen: Pen, peak: Vector, reach: F64, dawn: F64, haziness: F64) {
  pen.save()
  pen.transform(reach, 0, 0, 40.0 - peak.y, peak.x, peak.y)

  pen.fill_style = lit_sand.at(dawn).toward(haze.at(dawn), haziness).css()
  trace_left_slope(pen)
  pen.bezier_curve_to(0.2, 0.12, 0.45, 0.7, 1.1, 1)
  pen.fill()

  pen.fill_style = shaded_sand.at(dawn).toward(haze.at(dawn), haziness).css()
  trace_left_slope(pen)
  pen.bezier_curve_to(-0.16, 0.35, 0.28, 0.5, -0.1, 1)
  pen.fill()
  pen.restore()
}

fn trace_left_slope(pen: Pen) {
  pen.begin_path()
  pen.move_to(-1.1, 1)
  pen.bezier_curve_to(-0.55, 0.72, -0.25, 0.16, 0, 0)
}
