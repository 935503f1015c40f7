// A point or a displacement in the plane.
pub data Vector { x: F64 = 0.0, y: F64 = 0.0 }
pub Vector is vector

pub fn Vector.new(x: F64, y: F64) -> Vector { Vector { x, y } }

pub fn Vector.length(self) -> F64 { (@x * @x + @y * @y).sqrt() }

// On a canvas, where y points down, a positive angle turns clockwise.
pub fn Vector.rotated(self, radians: F64) -> Vector {
  (sin, cos) = (radians.sin(), radians.cos())
  Vector(@x * cos - @y * sin, @x * sin + @y * cos)
}

expect Vector(3.0, -4.0).length() == 5.0
