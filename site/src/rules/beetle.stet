// How the beetle walks, tilts and keeps its footing.
import ./curves { mix }
import ./weather { Percent }

// These are in lengths of the ridge a tick.
pub const flat_pace = 2.8
const headstand_pace = 0.8

// The beetle's legs can take this much wind for ever. Any more adds to its wobble.
pub const footing = 2600
const wobble_limit = 55_000
const recovery = 700
const daze_ticks = 90

pub const max_tilt = 60

// How far the rear is raised, in degrees.
pub type Tilt = Int where 0 <= it <= max_tilt

pub table Walk | sign: F64 {
  back         | -1.0
  stay         | 0.0
  forward      | 1.0
}

// Ducking is quicker than rising, so that a gust can be dodged.
pub table Lift | degrees: Int {
  lower        | -2
  hold         | 0
  raise        | 1
}

pub data Input { walk: Walk = :stay, lift: Lift = :hold }

pub const flat_walk = Input { walk: :forward, lift: :lower }

// How much of the passing fog or wind meets a beetle at this tilt.
pub fn intercepted(tilt: Tilt, air: Percent) -> Int { air * (tilt + 10) }

pub proof fn steeper_catches_more(low: Tilt, high: Tilt, air: Percent) {
  claim if low < high and air > 0 { intercepted(low, air) < intercepted(high, air) }
}

pub type Beetle {
  pub readonly x: F64 = 0.0,
  pub readonly pace: F64 = 0.0,
  pub readonly tilt: Tilt = 0,
  pub readonly is_rising: Bool = false,
  wobble: Int where 0 <= it < wobble_limit = 0,
  // The ticks that are left until it's back on its feet after a stumble.
  pub readonly daze: Int where 0 <= it <= daze_ticks = 0,
}
  // This is `flat_pace`, with room for rounding.
  claim -6.0 <= @pace <= 2.801

pub fn Beetle.new() -> Beetle { Beetle {} }

// This goes from 0 when the beetle is steady to 1 when it's about to fall.
pub fn Beetle.unsteadiness(self) -> F64 { F64(@wobble) / F64(wobble_limit) }

// This is 1 at a stumble, and goes to 0 as the beetle gets up.
pub fn Beetle.dizziness(self) -> F64 { F64(@daze) / F64(daze_ticks) }

pub fn Beetle.is_dazed(self) -> Bool { @daze > 0 }

// Whether it's flat, on its feet and not going backward.
pub fn Beetle.is_striding(self) -> Bool { @tilt == 0 and @daze == 0 and @pace >= 0.0 }

// Follows the player for a tick, on a ridge of this length.
pub fn Beetle.advance(edit self, input: Input, ridge_length: F64) {
  claim @is_rising == (@tilt > old @tilt)
  claim if 0.0 <= old @x <= ridge_length <= 5000.0 { 0.0 <= @x <= ridge_length }
  claim if 0.0 <= old @x <= ridge_length <= 5000.0 and old @is_striding() and input == flat_walk {
    is_stride(old self, self, ridge_length)
  }

  tilt_before = @tilt
  if @is_dazed() {
    @daze -= 1
    @tilt = max(@tilt - 5, 0)
    @pace *= 0.9
  } else {
    @tilt = (@tilt + input.lift.degrees).clamp(0, max_tilt)
    full_pace = mix(flat_pace, headstand_pace, F64(@tilt) / F64(max_tilt))
    @pace = mix(@pace, input.walk.sign * full_pace, 0.25)
  }

  @is_rising = @tilt > tilt_before
  @x = (@x + @pace).clamp(0.0, ridge_length)
}

// A flat walk takes a while to gather speed, but `x + 3 * pace` grows evenly from its first tick.
pub spec fn is_stride(before: Beetle, after: Beetle, ridge_length: F64) -> Bool {
  gain = (after.x + 3.0 * after.pace) - (before.x + 3.0 * before.pace)
  after.is_striding() and (after.x >= ridge_length or 2.799 <= gain <= 2.801)
}

// Stands in the wind for a tick, and returns false if that's too much.
pub fn Beetle.withstand(edit self, wind: Percent) -> Bool {
  // Crouching is always safe, whatever has come before.
  claim if old @tilt <= 15 { result }
  claim identical(self, Beetle { ..old self, wobble: @wobble })

  // A beetle on its feet falls just when the wind takes its wobble to the limit.
  claim result == (@daze > 0 or old @wobble + intercepted(@tilt, wind) - footing < wobble_limit)

  excess = intercepted(@tilt, wind) - footing
  wobble = if excess > 0 and not @is_dazed() { @wobble + excess } else { @wobble - recovery }
  if wobble >= wobble_limit { return false }
  @wobble = max(wobble, 0)
  true
}

pub fn Beetle.fall(edit self) {
  claim @daze == daze_ticks

  @daze = daze_ticks
  @wobble = 0
  @pace = -6.0
}
