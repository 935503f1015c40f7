// The shape of the beetle's back, and places on it.
import ./vector { Vector }

// The distance from the tip of the rear to the mouth, in micrometers.
pub const mouth = 10_000

// How far `across` goes to each side of the seam.
pub const rim = 1000

// `across` is a share of the back's width, so a drop that keeps its `across` follows a groove, and
// every groove leads to the mouth.
pub data Spot { across: Int, along: Int }

pub fn Spot.is_over_rim(self) -> Bool { @across < -rim or @across > rim }

pub fn Spot.is_at_mouth(self) -> Bool { @along >= mouth }

// The place as it's seen from above, in micrometers from the tip of the rear.
pub fn Spot.point(self) -> Vector {
  Vector(half_width(@along) * F64(@across) / F64(rim), F64(@along))
}

// The back is an oval that tapers toward the head.
pub fn half_width(along: Int) -> F64 {
  share = (F64(along) / F64(mouth)).clamp(0.0, 1.0)
  6200.0 * (share * (1.0 - share)).sqrt() * (1.0 - 0.62 * share.powi(4))
}

// The bumps where fog gathers, in staggered and uneven rows.
pub const bumps: List<Spot> = lay_out_bumps()

fn lay_out_bumps() -> List<Spot> {
  var spots = List<Spot>()
  for row, count in [3, 4, 5, 6, 5, 6, 5, 4] {
    for column in 0..count {
      along = 700 + 820 * row + spots.size * 137 % 300
      offset = 470.0 * F64(2 * column + 1 - count)
      spots.push(Spot { across: (offset / half_width(along) * F64(rim)).to_int_clamped(), along })
    }
  }

  spots
}

expect bumps.all(bump => not bump.is_over_rim() and not bump.is_at_mouth())
expect Spot { across: rim, along: mouth }.point() == Vector(0.0, 10_000.0)
