// The ridge is a row of crests, each capped by a crust that crumbles under the beetle. Lengths are
// in tenths of a millimeter, and the beetle is about 150 long.
import ./curves { hump, mix, ramp }

const crest_spacing = 760.0
pub const crust_reach = 120.0
const crust_thickness = 24.0
const collapse_ticks = 14

// A crest loses this share of its height when its crust breaks.
const slump = 0.5

// The beetle's feet reach this far to each side of it.
const stance = 45.0

pub type Crest {
  pub readonly center: F64,
  height: F64,
  // These count the ticks that the crust can bear, that it has borne, and since it broke.
  strength: Int,
  wear: Int = 0,
  falling: Int = 0,
}

pub fn Crest.is_broken(self) -> Bool { @wear >= @strength }

pub fn Crest.ticks_left(self) -> Int { @strength - @wear }

// This goes from 0 for a fresh crust to 1 for a broken one.
pub fn Crest.damage(self) -> F64 { F64(@wear) / F64(@strength) }

fn Crest.collapse(self) -> F64 { F64(@falling) / F64(collapse_ticks) }

fn Crest.bears(self, x: F64) -> Bool { not @is_broken() and (x - @center).abs() < crust_reach }

fn Crest.sand_height(self, x: F64) -> F64 {
  @height * (1.0 - slump * @collapse()) * hump(x, @center, crest_spacing / 2.0)
}

fn Crest.crust_height(self, x: F64) -> F64 {
  mix(crust_thickness, 0.0, @collapse()) * ramp((x - @center).abs(), crust_reach + 40.0, 50.0)
}

pub type Ridge { pub readonly crests: List<Crest> }

pub fn Ridge.new(heights: [F64], crust_ticks: Int) -> Ridge {
  require crust_ticks > 0

  var crests = List<Crest>()
  for i, height in heights {
    crests.push(Crest { center: crest_spacing * (F64(i) + 0.5), height, strength: crust_ticks })
  }

  Ridge { crests }
}

// The ridge starts at 0, and the burrow is at its end.
pub fn Ridge.length(self) -> F64 { crest_spacing * F64(@crests.size) }

pub fn Ridge.sand_height(self, x: F64) -> F64 { @crests.sum(crest => crest.sand_height(x)) }

pub fn Ridge.height(self, x: F64) -> F64 {
  @sand_height(x) + @crests.sum(crest => crest.crust_height(x))
}

// How many degrees the ground tips a beetle toward its head, which faces the burrow.
pub fn Ridge.downhill(self, x: F64) -> F64 {
  (@height(x - stance) - @height(x + stance)).atan2(2.0 * stance).to_degrees()
}

// How open this place is to the weather, from 0.3 in a hollow to 1 on a high crest.
pub fn Ridge.exposure(self, x: F64) -> F64 { mix(0.3, 1.0, min(@height(x) / 125.0, 1.0)) }

// The crest whose unbroken crust is at this place.
pub fn Ridge.crust_at(self, x: F64) -> Crest? { @crests.first_where(crest => crest.bears(x)) }

// Bears the beetle for a tick, and returns the crest whose crust has just given way, if any.
pub fn Ridge.tread(edit self, x: F64) -> Crest? {
  var broken: Crest? = none
  for edit crest in @crests {
    if crest.is_broken() { crest.falling = min(crest.falling + 1, collapse_ticks) }
    if not crest.bears(x) { continue }
    crest.wear += 1
    if crest.is_broken() { broken = crest }
  }

  broken
}
