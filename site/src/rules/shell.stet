// All the water on the beetle's back, and the account of where the rest has gone.
import ./drop { Drop, Surface, merge }
import ./spot { Spot, mouth, rim }

pub type Side = left | right

pub type Shell {
  pub readonly drops: List<Drop> = [],
  // This is in degrees, as of the last time that the drops moved.
  pub readonly slope: Int = 0,
  pub readonly caught: Int = 0,
  pub readonly drunk: Int = 0,
  pub readonly spilled: Int = 0,
  pub readonly evaporated: Int = 0,
}
  // Every unit caught is on the shell, drunk, spilled or evaporated.
  claim @caught == total(@drops) + @drunk + @spilled + @evaporated
  claim @drunk >= 0 and @spilled >= 0 and @evaporated >= 0
  claim every drop in @drops { is_sound(drop, @slope) }
  // Water is drunk or spilled only as the drops move, and `advance` says which.
  claim every method except [advance] { @drunk == old @drunk and @spilled == old @spilled }
  // Only a shake sets a drop sliding sideways.
  claim every method except [shake] {
    if are_on_course(old @drops) { are_on_course(@drops) }
  }
  // Only a new bead adds to the drops that have either grip.
  claim every method except [collect] {
    count_on(@drops, :wax) <= count_on(old @drops, :wax)
      and count_on(@drops, :bump) <= count_on(old @drops, :bump)
  }

spec fn total(drops: [Drop]) -> Int { drops.sum(drop => Int(drop.amount)) }

pub spec fn are_on_course(drops: [Drop]) -> Bool {
  every drop in drops { drop.skid == 0 }
}

spec fn count_on(drops: [Drop], surface: Surface) -> Int {
  drops.count(drop => drop.surface == surface)
}

// The units that this drop loses over the rim in its next tick, and that it brings to the mouth.
spec fn spill(drop: Drop) -> Int {
  if -rim <= drop.spot.across + drop.skid <= rim { 0 } else { drop.amount }
}

spec fn sip(drop: Drop, slope: Int) -> Int {
  if drop.spot.along + drop.next_roll(slope) >= mouth { drop.amount - spill(drop) } else { 0 }
}

// A drop stays within the rim, and rolls only while its size and the slope overcome its grip.
spec fn is_sound(drop: Drop, slope: Int) -> Bool {
  not drop.spot.is_over_rim() and (drop.speed == 0 or drop.amount * slope > drop.surface.grip)
}

pub fn Shell.new() -> Shell { Shell {} }

pub fn Shell.held(self) -> Int {
  claim result == @caught - @drunk - @spilled - @evaporated

  @drops.sum(drop => Int(drop.amount))
}

// Catches one unit of water from the fog.
pub fn Shell.collect(edit self, spot: Spot, surface: Surface) {
  require not spot.is_over_rim()
  claim identical(self, Shell { ..old self, drops: @drops, caught: old @caught + 1 })

  place(edit @drops, Drop { amount: 1, spot, surface }, @slope)
  @caught += 1
}

// Puts a drop among the others, merged with all that it touches.
fn place(edit drops: List<Drop>, take drop: Drop, slope: Int) {
  proved require is_sound(drop, slope) and every other in drops { is_sound(other, slope) }
  claim every other in drops { is_sound(other, slope) }
  claim total(drops) == total(old drops) + old drop.amount
  claim count_on(drops, :wax) <= count_on(old drops + [old drop], :wax)
  claim count_on(drops, :bump) <= count_on(old drops + [old drop], :bump)
  claim if are_on_course(old drops) and old drop.skid == 0 { are_on_course(drops) }

  loop {
    invariant total(drops) + drop.amount == total(old drops) + old drop.amount
    invariant is_sound(drop, slope) and every other in drops { is_sound(other, slope) }
    invariant count_on(drops + [drop], :wax) <= count_on(old drops + [old drop], :wax)
    invariant count_on(drops + [drop], :bump) <= count_on(old drops + [old drop], :bump)

    index = drops.find_where(other => other.touches(drop)) else break
    drop = merge(drops.swap_remove(index), drop)
  }

  drops.push(drop)
}

// Moves the drops by one tick, and returns those that went over the rim.
pub fn Shell.advance(edit self, slope: Int) -> List<Drop> {
  claim @slope == slope and @caught == old @caught and @evaporated == old @evaporated
  claim @drunk >= old @drunk
  claim @spilled == old @spilled + total(result)

  // What's drunk is just what reaches the mouth, and what's spilled is just what crosses the rim.
  claim @drunk == old @drunk + (old @drops).sum(drop => sip(drop, slope))
  claim @spilled == old @spilled + (old @drops).sum(drop => spill(drop))

  // A player loses nothing over the rim unless a drop was shaken.
  claim if are_on_course(old @drops) { result.is_empty() }

  // Drops that stay still can't meet each other, so only those that move are placed again.
  var drops = List<Drop>(), moved = List<Drop>(), fallen = List<Drop>(), sipped = 0
  for at, before in @drops {
    invariant total(@drops[..at]) == total(drops) + total(moved) + total(fallen) + sipped
    invariant every drop in drops { is_sound(drop, slope) }
    invariant every drop in moved { is_sound(drop, slope) }
    invariant sipped >= 0 and sipped == @drops[..at].sum(drop => sip(drop, slope))
    invariant total(fallen) == @drops[..at].sum(drop => spill(drop))
    invariant count_on(drops, :wax) + count_on(moved, :wax) <= count_on(@drops[..at], :wax)
    invariant count_on(drops, :bump) + count_on(moved, :bump) <= count_on(@drops[..at], :bump)
    invariant if are_on_course(@drops) {
      fallen.is_empty() and are_on_course(drops) and are_on_course(moved)
    }

    var drop = before
    drop.advance(slope)
    if drop.spot.is_over_rim() {
      fallen.push(drop)
    } else if drop.spot.is_at_mouth() {
      sipped += drop.amount
    } else if drop.spot == before.spot {
      drops.push(drop)
    } else {
      moved.push(drop)
    }
  }

  spec still = drops
  for at, drop in moved {
    invariant total(drops) == total(still) + total(moved[..at])
    invariant count_on(drops, :wax) <= count_on(still, :wax) + count_on(moved[..at], :wax)
    invariant count_on(drops, :bump) <= count_on(still, :bump) + count_on(moved[..at], :bump)
    invariant every other in drops { is_sound(other, slope) }
    invariant if are_on_course(@drops) { are_on_course(drops) }

    place(edit drops, drop, slope)
  }

  @drops = drops
  @slope = slope
  @drunk += sipped
  @spilled += fallen.sum(drop => Int(drop.amount))
  fallen
}

// Sends every drop sliding to one side. The heavier it is, the further it goes.
pub fn Shell.shake(edit self, side: Side) {
  claim every drop in @drops { drop.skid != 0 }
  claim identical(self, Shell { ..old self, drops: @drops })

  // Each drop keeps its grip, and all else but its slide.
  claim @drops.size == old @drops.size
  claim every i, drop in @drops { drop == Drop { ..old @drops[i], skid: drop.skid } }

  for edit drop in @drops {
    jolt = 65 + 7 * min(drop.amount, 12)
    drop.skid = if side == :left { -jolt } else { jolt }
  }
}

// Dries one unit from a drop, unless it's rolling.
pub fn Shell.evaporate(edit self, index: Int) {
  require 0 <= index < @drops.size
  claim identical(self, Shell { ..old self, drops: @drops, evaporated: @evaporated })
  claim @evaporated == old @evaporated + (if old @drops[index].is_rolling() { 0 } else { 1 })

  if @drops[index].is_rolling() { return }
  if @drops[index].amount == 1 { _ = @drops.swap_remove(index) } else { @drops[index].amount -= 1 }
  @evaporated += 1
}
