// One drop of water: when it rolls, how it moves, and how it merges with another.
import ./spot { Spot }

// These are in micrometers a tick.
const top_speed = 150
const acceleration = 3

pub type Amount = Int where it >= 1

// What a drop formed on, which settles its grip. A grip is in units of water times degrees.
pub table Surface | grip: Int {
  wax             | 300
  bump            | 480
}

pub data Drop {
  amount: Amount,
  spot: Spot,
  surface: Surface,
  // How fast it's rolling toward the mouth.
  speed: Int where 0 <= it <= top_speed = 0,
  // How fast it's sliding sideways after a stumble.
  skid: Int = 0,
}

pub fn Drop.is_rolling(self) -> Bool { @speed > 0 }

// The slope is in degrees, and is positive when the head is lower than the rear.
pub fn Drop.overcomes_grip(self, slope: Int) -> Bool { @amount * slope > @surface.grip }

// The least amount that rolls on this slope, if any does.
pub fn smallest_to_roll(surface: Surface, slope: Int) -> Int? {
  claim (result is none) == (slope <= 0)
  claim if result is some(amount) { (amount - 1) * slope <= surface.grip < amount * slope }

  if slope <= 0 { none } else { surface.grip / slope + 1 }
}

// How far the drop rolls toward the mouth in its next tick.
pub spec fn Drop.next_roll(self, slope: Int) -> Int {
  if @amount * slope <= @surface.grip { return 0 }
  min(min(@speed + acceleration, 30 + 2 * slope), top_speed)
}

// Moves the drop by one tick.
pub fn Drop.advance(edit self, slope: Int) {
  claim @is_rolling() == (@amount * slope > @surface.grip)
  claim if @is_rolling() { @spot.along > old @spot.along } else { @spot.along == old @spot.along }
  claim @spot.along == old @spot.along + (old self).next_roll(slope)
  claim @spot.across == old @spot.across + old @skid
  claim if old @skid == 0 { @skid == 0 }
  claim @amount == old @amount and @surface == old @surface

  @speed = if @overcomes_grip(slope) { min(@speed + acceleration, speed_limit(slope)) } else { 0 }
  @spot.along += @speed
  @spot.across += @skid
  @skid = @skid * 9 / 10
}

fn speed_limit(slope: Int) -> Int { (30 + 2 * slope).clamp(acceleration, top_speed) }

// The merged drop has the grip and the motion of the faster one, or else of the larger.
pub fn merge(a: Drop, b: Drop) -> Drop {
  claim result.amount == a.amount + b.amount
  claim result.is_rolling() == (a.is_rolling() or b.is_rolling())

  // A merge makes up no grip, no motion and no shortcut to the mouth.
  claim moves_like(result, a) or moves_like(result, b)
  claim min(a.spot.along, b.spot.along) <= result.spot.along <= max(a.spot.along, b.spot.along)

  leader = if (a.speed, a.amount) >= (b.speed, b.amount) { a } else { b }
  spot = Spot {
    across: weighted_mean(a.spot.across, a.amount, b.spot.across, b.amount),
    along: weighted_mean(a.spot.along, a.amount, b.spot.along, b.amount),
  }

  Drop { ..leader, amount: a.amount + b.amount, spot }
}

spec fn moves_like(drop: Drop, part: Drop) -> Bool {
  drop.surface == part.surface and drop.speed == part.speed and drop.skid == part.skid
}

fn weighted_mean(a: Int, a_weight: Amount, b: Int, b_weight: Amount) -> Int {
  claim min(a, b) <= result <= max(a, b)

  a + (b - a) * b_weight / (a_weight + b_weight)
}

// The radius is in micrometers. Large drops sag, so it grows a little faster than a sphere's.
pub fn Drop.radius(self) -> F64 { 125.0 * F64(@amount).pow(0.42) }

pub fn Drop.touches(self, other: Drop) -> Bool {
  (@spot.point() - other.spot.point()).length() < @radius() + other.radius()
}
