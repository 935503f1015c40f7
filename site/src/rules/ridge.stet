// The ridge is a row of crests. Each is capped by a crust that crumbles under the beetle, and has
// only so much water to give. Lengths are in tenths of a millimeter, and the beetle is about 150
// long.
import ./curves { hump, mix, ramp }

part shelter

pub const crest_spacing = 760.0
pub const crust_reach = 120.0
const crust_thickness = 24.0
const collapse_ticks = 14

// A crest loses this share of its height when its crust breaks.
const slump = 0.5

// The beetle's feet reach this far to each side of it.
const stance = 45.0

// The fog over a crest clears as these last units of its water are caught.
pub const dregs = 40

// That clearing fades out this far beyond the crest's hollows.
const clearing_margin = 120.0

// The proof that a flat walk catches little relies on this limit.
pub type Height = F64 where 0.0 <= it <= 105.0

pub type Crest {
  pub readonly center: F64,
  height: Height,
  // These count the ticks that the crust can bear, that it has borne, and since it broke.
  strength: Int,
  wear: Int = 0,
  falling: Int where 0 <= it <= collapse_ticks = 0,
  // These count the units that can be caught here in a morning, and those that have been.
  pub readonly water: Int,
  pub readonly given: Int = 0,
}
  claim 0 <= @given <= @water

pub fn Crest.water_left(self) -> Int { @water - @given }

// This goes from 0 for a crest with all its water to 1 for one with none.
pub fn Crest.dryness(self) -> F64 { F64(@given) / F64(@water) }

pub fn Crest.is_broken(self) -> Bool { @wear >= @strength }

pub fn Crest.ticks_left(self) -> Int { @strength - @wear }

// This goes from 0 for a fresh crust to 1 for a broken one.
pub fn Crest.damage(self) -> F64 { F64(@wear) / F64(@strength) }

fn Crest.collapse(self) -> F64 { F64(@falling) / F64(collapse_ticks) }

pub fn Crest.bears(self, x: F64) -> Bool { not @is_broken() and (x - @center).abs() < crust_reach }

// A crest runs from the hollow before it to the hollow after it.
pub fn Crest.spans(self, x: F64) -> Bool { (x - @center).abs() <= crest_spacing / 2.0 }

fn Crest.clearing(self, x: F64) -> F64 {
  edge = crest_spacing / 2.0
  ramp(F64(@water_left()), F64(dregs), 0.0)
    * ramp((x - @center).abs(), edge + clearing_margin, edge)
}

fn Crest.sand_height(self, x: F64) -> F64 {
  @height * (1.0 - slump * @collapse()) * hump(x, @center, crest_spacing / 2.0)
}

fn Crest.crust_height(self, x: F64) -> F64 {
  mix(crust_thickness, 0.0, @collapse()) * ramp((x - @center).abs(), crust_reach + 40.0, 50.0)
}

pub type Ridge { pub readonly crests: List<Crest> }
  // Each crest begins where the one before it ends.
  claim every i, crest in @crests { crest.center == crest_spacing * (F64(i) + 0.5) }

pub fn Ridge.new(heights: [Height], crust_ticks: Int, water: Int) -> Ridge {
  require crust_ticks > 0 and water > 0

  var crests = List<Crest>()
  for i, height in heights {
    center = crest_spacing * (F64(i) + 0.5)
    crests.push(Crest { center, height, strength: crust_ticks, water })
  }

  Ridge { crests }
}

// The ridge starts at 0, and the burrow is at its end.
pub fn Ridge.length(self) -> F64 { crest_spacing * F64(@crests.size) }

pub fn Ridge.sand_height(self, x: F64) -> F64 { @crests.sum(crest => crest.sand_height(x)) }

pub fn Ridge.height(self, x: F64) -> F64 {
  @sand_height(x) + @crests.sum(crest => crest.crust_height(x))
}

// How many degrees the ground tips a beetle toward its head, which faces the burrow.
pub fn Ridge.downhill(self, x: F64) -> F64 {
  (@height(x - stance) - @height(x + stance)).atan2(2.0 * stance).to_degrees()
}

// How open this place is to the weather, from 0.3 in a hollow to 1 on a high crest.
pub fn Ridge.exposure(self, x: F64) -> F64 { mix(0.3, 1.0, min(@height(x) / 125.0, 1.0)) }

// The share of the fog that still settles at this place, which is 0 all over a crest that has
// given all its water.
pub fn Ridge.dampness(self, x: F64) -> F64 {
  max(1.0 - @crests.sum(crest => crest.clearing(x)), 0.0)
}

// Takes a unit from the crest at this place, and returns false if it has none left.
pub fn Ridge.give_water(edit self, x: F64) -> Bool {
  claim result == (old self).has_water_at(x)
  claim gave_only_at(x, old self, self)

  index = @crests.find_where(crest => crest.spans(x) and crest.water_left() > 0) else return false
  @crests[index].given += 1
  true
}

pub spec fn Ridge.has_water_at(self, x: F64) -> Bool {
  any crest in @crests { crest.spans(x) and crest.given < crest.water }
}

// Whether every crest has given just what it had before, unless this place is between its hollows.
pub spec fn gave_only_at(x: F64, before: Ridge, after: Ridge) -> Bool {
  before.crests.size == after.crests.size and every i, crest in before.crests {
    given = after.crests[i].given
    if (x - crest.center).abs() <= 380.0 { given >= crest.given } else { given == crest.given }
  }
}

// The crest whose unbroken crust is at this place.
pub fn Ridge.crust_at(self, x: F64) -> Crest? { @crests.first_where(crest => crest.bears(x)) }

// Bears the beetle for a tick, and returns the crest whose crust has just given way, if any.
pub fn Ridge.tread(edit self, x: F64) -> Crest? {
  claim (result is none) == has_same_crusts(old self, self)

  var broken: Crest? = none
  for edit crest in @crests {
    if crest.is_broken() { crest.falling = min(crest.falling + 1, collapse_ticks) }
    if not crest.bears(x) { continue }
    crest.wear += 1
    if crest.is_broken() { broken = crest }
  }

  broken
}

// Whether the same crusts are broken on both ridges.
pub spec fn has_same_crusts(a: Ridge, b: Ridge) -> Bool {
  a.crests.size == b.crests.size
    and every i, crest in a.crests { crest.is_broken() == b.crests[i].is_broken() }
}
