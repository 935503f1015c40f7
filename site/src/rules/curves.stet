// Smooth curves, for the shapes of dunes and weather.

// Eases from 0 at `from` to 1 at `to`, and is level beyond them.
pub fn ramp(x: F64, from: F64, to: F64) -> F64 {
  share = ((x - from) / (to - from)).clamp(0.0, 1.0)
  share * share * (3.0 - 2.0 * share)
}

// Is 1 at the center, and eases to 0 at `reach` on each side.
pub fn hump(x: F64, center: F64, reach: F64) -> F64 { ramp((x - center).abs(), reach, 0.0) }

pub fn mix(from: F64, to: F64, share: F64) -> F64 { from + (to - from) * share }

expect [0.0, 10.0, 15.0, 20.0, 99.0].map(x => ramp(x, 10.0, 20.0)) == [0.0, 0.0, 0.5, 1.0, 1.0]
expect [6.0, 8.0, 10.0, 12.0, 14.0].map(x => hump(x, 10.0, 4.0)) == [0.0, 0.5, 1.0, 0.5, 0.0]
