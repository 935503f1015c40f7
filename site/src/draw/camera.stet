// The part of the world that's on the screen. The hollows are at y = 0, and y points down.
import ../rules/vector { Vector }

pub data Camera { left: F64, top: F64, width: F64, height: F64, scale: F64 }

// The beetle stays left of center, since the weather comes from the right.
pub fn Camera.new(screen: Vector, beetle_x: F64) -> Camera {
  scale = min(screen.y / 620.0, max(screen.x / 950.0, 0.62))
  (width, height) = (screen.x / scale, screen.y / scale)
  Camera { left: beetle_x - 0.3 * width, top: -0.76 * height, width, height, scale }
}

pub fn Camera.right(self) -> F64 { @left + @width }

pub fn Camera.bottom(self) -> F64 { @top + @height }

// The point that's these shares of the way across and down the screen.
pub fn Camera.point(self, across: F64, down: F64) -> Vector {
  Vector(@left + across * @width, @top + down * @height)
}

// For a pattern that repeats along the ridge and has moved by `shift`, gives the number and the x
// of each repeat that's on the screen or within `margin` of it.
pub fn Camera.repeats(self, spacing: F64, shift: F64 = 0.0, margin: F64 = 0.0) -> List<(Int, F64)> {
  first = ((@left - margin - shift) / spacing).floor().to_int_clamped()
  last = ((@right() + margin - shift) / spacing).ceil().to_int_clamped()
  List.filled_by(last - first + 1, i => (first + i, F64(first + i) * spacing + shift))
}

test "a pattern covers the screen, and each repeat keeps its number as it moves" {
  camera = Camera(Vector(950.0, 800.0), 285.0)
  expect camera.repeats(500.0) == [(0, 0.0), (1, 500.0), (2, 1000.0)]
  expect camera.repeats(500.0, shift: -510.0) == [(1, -10.0), (2, 490.0), (3, 990.0)]
}
