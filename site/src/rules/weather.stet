// Banks of fog and gusts of wind, which drift along the ridge into the beetle's face.
import random
import ./curves { hump }

// These are in lengths of the ridge a tick.
pub const fog_speed = 1.5
pub const gust_speed = 6.0

pub type Percent = Int where 0 <= it <= 100

// The haze and the breeze are what's left between banks and gusts, from 0 to 1. A gap is the usual
// distance from one bank or gust to the next.
pub data Climate { haze: F64, bank_gap: F64, breeze: F64, gust_gap: F64, gust_strength: F64 }

// A bank or a gust. It's strongest at its center, and fades to nothing at its reach.
pub data Front { center: F64, reach: F64, strength: F64 }

pub fn Front.at(self, x: F64) -> F64 { @strength * hump(x, @center, @reach) }

pub type Weather { climate: Climate, banks: List<Front>, pub readonly gusts: List<Front> }

// Lines up enough weather to cross a ridge of this length for this many ticks.
pub fn Weather.new(climate: Climate, seed: Int, length: F64, ticks: Int) -> Weather {
  var rng = random.new(seed)
  first_bank = Front { center: 950.0, reach: 700.0, strength: 1.0 }
  first_gust = Front { center: 3600.0, reach: 480.0, strength: climate.gust_strength }
  banks = line_up(first_bank, climate.bank_gap, length + fog_speed * F64(ticks), edit rng)
  gusts = line_up(first_gust, climate.gust_gap, length + gust_speed * F64(ticks), edit rng)
  Weather { climate, banks, gusts }
}

fn line_up(first: Front, gap: F64, end: F64, edit rng: random.Rng) -> List<Front> {
  var fronts = List<Front>(), center = first.center
  while center < end + first.reach {
    fronts.push(Front { ..first, center, strength: first.strength * (0.8 + 0.2 * rng.float()) })
    center += gap * (0.7 + 0.6 * rng.float())
  }

  fronts
}

pub fn Weather.advance(edit self) {
  for edit bank in @banks { bank.center -= fog_speed }
  for edit gust in @gusts { gust.center -= gust_speed }
}

// The fog and the wind go from 0 to 1, and are as they'd be on the highest crest.
pub fn Weather.fog(self, x: F64) -> F64 { min(@climate.haze + @banks.sum(bank => bank.at(x)), 1.0) }

pub fn Weather.breeze(self) -> F64 { @climate.breeze }

pub fn Weather.wind(self, x: F64) -> F64 {
  min(@climate.breeze + @gusts.sum(gust => gust.at(x)), 1.0)
}

// The strongest wind that will reach this place within so many ticks.
pub fn Weather.wind_ahead(self, x: F64, ticks: Int) -> F64 {
  furthest = x + gust_speed * F64(ticks)
  var strongest = max(@wind(x), @wind(furthest))
  for gust in @gusts {
    if x < gust.center < furthest { strongest = max(strongest, @wind(gust.center)) }
  }

  strongest
}

pub fn to_percent(share: F64) -> Percent { (100.0 * share).round().to_int_clamped(0, 100) }
