// A drop of water, as the close-up shows it.
import browser
import ../rules/drop { Drop }
import ../rules/spot { Spot }
import ../rules/vector { Vector }
import ./pen { Pen, fill_circle, fill_oval, set_stroke, stroke_line }

// A smaller drop has no room for its number.
const smallest_labeled = 5

pub fn draw(pen: Pen, drop: Drop, center: Vector) {
  size = drop.radius() / 100.0
  stretch = 1.0 + F64(drop.speed) / 900.0
  pen.save()
  pen.transform(size / stretch, 0, 0, size * stretch, center.x, center.y)

  pen.fill_style = "rgb(0 0 10 / 0.35)"
  fill_circle(pen, Vector(10.0, 18.0), 100.0)

  // A drop is a lens, which gathers the light on the side away from where it comes.
  lens = pen.create_radial_gradient(-25, -32, 15, 0, 0, 100)
  lens.add_color_stop(0, "rgb(24 62 110 / 0.85)")
  lens.add_color_stop(0.7, "rgb(58 146 208 / 0.9)")
  lens.add_color_stop(1, "rgb(190 238 255)")
  pen.fill_style = lens
  fill_circle(pen, Vector {}, 100.0)

  pen.fill_style = "white"
  fill_oval(pen, Vector(-42.0, -55.0), 19.0, 13.0)
  if drop.amount >= smallest_labeled {
    pen.font = "600 92px system-ui, sans-serif"
    pen.text_align = :center
    pen.fill_text("{drop.amount}", 0, 38)
  }

  pen.restore()
}

pub fn draw_trail(pen: Pen, drop: Drop) {
  if not drop.is_rolling() { return }
  trail = List.filled_by(
    7,
    i => Spot { ..drop.spot, along: drop.spot.along - 2 * i * drop.speed }.point(),
  )
  for length in [3, 5, 7] {
    set_stroke(pen, "rgb(140 210 255 / 0.13)", 4.0 * drop.radius() / F64(length))
    stroke_line(pen, trail[..length])
  }
}
