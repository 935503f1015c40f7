// Shapes that all the drawings use.
import browser
import math { tau }
import ../rules/vector { Vector }
import ./color { Color }

pub type Pen = CanvasRenderingContext2D

// Gives the canvas a pixel for each of the screen's, and returns its size in CSS pixels.
pub fn fit_to_screen(pen: Pen) -> Vector {
  canvas = pen.canvas
  size = Vector(F64(max(canvas.client_width, 1)), F64(max(canvas.client_height, 1)))
  density = min(window.device_pixel_ratio, 2.0)
  (width, height) = ((size.x * density).to_int_clamped(), (size.y * density).to_int_clamped())
  if canvas.width != width or canvas.height != height {
    canvas.width = width
    canvas.height = height
  }

  pen.set_transform(density, 0, 0, density, 0, 0)
  size
}

pub fn trace_oval(pen: Pen, center: Vector, radius_x: F64, radius_y: F64) {
  pen.begin_path()
  pen.ellipse(center.x, center.y, radius_x, radius_y, 0, 0, tau)
}

pub fn fill_oval(pen: Pen, center: Vector, radius_x: F64, radius_y: F64) {
  trace_oval(pen, center, radius_x, radius_y)
  pen.fill()
}

pub fn fill_circle(pen: Pen, center: Vector, radius: F64) { fill_oval(pen, center, radius, radius) }

pub fn trace_line(pen: Pen, points: [Vector]) {
  pen.begin_path()
  for point in points { pen.line_to(point.x, point.y) }
}

pub fn fill_polygon(pen: Pen, points: [Vector]) {
  trace_line(pen, points)
  pen.fill()
}

pub fn stroke_line(pen: Pen, points: [Vector]) {
  trace_line(pen, points)
  pen.stroke()
}

pub fn set_stroke(pen: Pen, color: Str, width: F64) {
  pen.stroke_style = color
  pen.line_width = width
  pen.line_cap = :round
  pen.line_join = :round
}

// Makes the next fill fade from one color to another, going down.
pub fn set_fade(pen: Pen, top: F64, top_color: Str, bottom: F64, bottom_color: Str) {
  fade = pen.create_linear_gradient(0, top, 0, bottom)
  fade.add_color_stop(0, top_color)
  fade.add_color_stop(1, bottom_color)
  pen.fill_style = fade
}

// A patch of light or mist that fades out toward its edge.
pub fn glow(pen: Pen, center: Vector, radii: Vector, color: Color, opacity: F64) {
  pen.save()
  pen.transform(radii.x, 0, 0, radii.y, center.x, center.y)
  fade = pen.create_radial_gradient(0, 0, 0, 0, 0, 1)
  fade.add_color_stop(0, color.css(opacity))
  fade.add_color_stop(0.55, color.css(opacity * 0.32))
  fade.add_color_stop(1, color.css(0.0))
  pen.fill_style = fade
  fill_circle(pen, Vector {}, 1.0)
  pen.restore()
}

// A number from 0 to 1 that looks random, but is the same on every frame.
pub fn scatter(index: Int, salt: Int) -> F64 {
  ((F64(index) * 12.9898 + F64(salt) * 78.233).sin() * 43758.5453).floor_mod(1.0)
}
