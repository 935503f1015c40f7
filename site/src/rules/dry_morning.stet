// The mornings of a dry season, which are drawn from the season's number.
import random
import ./curves { mix }
import ./morning { ticks_per_second }
import ./ridge { Height, Ridge }
import ./season { MorningNumber, SeasonNumber, morning_count }
import ./weather { Climate, Weather }

// A crust lasts about this many seconds.
pub table Kind | fewest_crests: Int | most_crests: Int | crust: Int | forecast: Str {
  calm         | 3                  | 4                | 14         | "Only a few gusts."
  gusty        | 4                  | 5                | 12         | "One gust after another."
  brittle      | 5                  | 6                | 7          | "The crests give way quickly."
  patchy       | 3                  | 5                | 14         | "Fog is thin between the banks."
  stormy       | 4                  | 6                | 10         | "Even the lulls are windy."
}

// This is a kind's weather on the leanest morning.
table Kind.climate(self) -> Climate {
  :calm    => Climate { haze: 0.26, bank_gap: 1700.0, breeze: 0.16, gust_gap: 4000.0, gust_strength: 0.62 }
  :gusty   => Climate { haze: 0.3, bank_gap: 1500.0, breeze: 0.24, gust_gap: 2400.0, gust_strength: 0.7 }
  :brittle => Climate { haze: 0.42, bank_gap: 1300.0, breeze: 0.2, gust_gap: 3400.0, gust_strength: 0.65 }
  :patchy  => Climate { haze: 0.15, bank_gap: 1350.0, breeze: 0.2, gust_gap: 3400.0, gust_strength: 0.65 }
  :stormy  => Climate { haze: 0.44, bank_gap: 1300.0, breeze: 0.42, gust_gap: 2600.0, gust_strength: 0.6 }
}

// The water is what all the crests have between them. The fog goes from 0 at its leanest to 1.
data Supply { water: Int, fog: F64 }

table supply(morning: MorningNumber) -> Supply {
  1    => Supply { water: 2200, fog: 1.0 }
  2    => Supply { water: 1850, fog: 0.9 }
  3    => Supply { water: 1500, fog: 0.5 }
  4    => Supply { water: 1250, fog: 0.3 }
  5    => Supply { water: 1080, fog: 0.2 }
  6    => Supply { water: 950, fog: 0.1 }
  else => Supply { water: 860, fog: 0.0 }
}

pub type DryMorning {
  pub readonly kind: Kind,
  pub readonly seconds: Int where 60 <= it <= 80,
  heights: List<Height> where 3 <= it.size <= 6,
  crust_ticks: Int where it > 0,
  pub readonly crest_water: Int where it > 0,
  climate: Climate,
  pub readonly seed: Int,
}

// A change to any of this changes the seasons that people have shared and saved.
pub fn DryMorning.new(season: SeasonNumber, morning: MorningNumber) -> DryMorning {
  kind = kinds(season)[morning - 1]
  var rng = random.stream(season, morning)
  crests = kind.fewest_crests + rng.below(kind.most_crests - kind.fewest_crests + 1)
  var heights = List<Height>()
  for _ in 0..crests { heights.push(F64(88 + rng.below(18))) }
  Supply { water, fog } = supply(morning)
  lean = kind.climate()
  DryMorning {
    kind,
    // A longer ridge takes longer to walk.
    seconds: 48 + 4 * crests + rng.below(9),
    heights,
    crust_ticks: ticks_per_second * (kind.crust - 1) + rng.below(2 * ticks_per_second),
    crest_water: water / crests,
    climate: Climate {
      ..lean,
      haze: lean.haze * mix(1.0, 1.8, fog),
      bank_gap: lean.bank_gap * mix(1.0, 0.7, fog),
    },
    seed: morning_count * season + morning,
  }
}

// A season has every kind, and never the same one twice running. It doesn't open with a storm.
fn kinds(season: SeasonNumber) -> List<Kind> {
  var rng = random.stream(season, 0), kinds = Kind.all.list()
  loop {
    rng.shuffle(edit kinds)
    if not kinds[..2].has(:stormy) { break }
  }

  kinds + rng.sample(kinds[..4], morning_count - kinds.size)
}

pub fn DryMorning.ridge(self) -> Ridge { Ridge(@heights, @crust_ticks, @crest_water) }

pub fn DryMorning.weather(self) -> Weather {
  Weather(@climate, @seed, @ridge().length(), @seconds * ticks_per_second)
}

pub fn DryMorning.forecast(self) -> Text {
  "{@kind.forecast} {@heights.size} crests with {@crest_water} units each, and {@seconds} seconds."
}
