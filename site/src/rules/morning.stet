// The five mornings. Each has the same weather every time, so that a player can learn it.
import ./ridge { Ridge }
import ./weather { Climate, Weather }

pub const ticks_per_second = 60

// The beetle has to drink its `thirst`. `plenty` and `feast` earn the second and third stars.
pub table Morning | title: Str   | seconds: Int | thirst: Int | plenty: Int | feast: Int {
  first_fog       | "First fog"  | 60           | 400         | 850         | 1100
  sea_wind        | "Sea wind"   | 70           | 300         | 700         | 900
  thin_crust      | "Thin crust" | 70           | 450         | 600         | 680
  wisps           | "Wisps"      | 80           | 400         | 550         | 700
  gale            | "Gale"       | 80           | 350         | 430         | 500
}

pub table Morning.forecast(self) -> Str {
  :first_fog  => "Thick fog, and only a few gusts."
  :sea_wind   => "One gust after another. Duck, and get straight back up."
  :thin_crust => "The crests give way quickly, so keep moving."
  :wisps      => "Fog is scarce. Be on a crest when a bank comes by."
  :gale       => "Even the lulls are too strong for a full headstand on a high crest."
}

table Morning.climate(self) -> Climate {
  :first_fog  => Climate { haze: 0.5, bank_gap: 1300.0, breeze: 0.16, gust_gap: 4000.0, gust_strength: 0.62 }
  :sea_wind   => Climate { haze: 0.35, bank_gap: 1400.0, breeze: 0.26, gust_gap: 2300.0, gust_strength: 0.7 }
  :thin_crust => Climate { haze: 0.35, bank_gap: 1400.0, breeze: 0.22, gust_gap: 3400.0, gust_strength: 0.65 }
  :wisps      => Climate { haze: 0.06, bank_gap: 2100.0, breeze: 0.2, gust_gap: 3400.0, gust_strength: 0.65 }
  :gale       => Climate { haze: 0.3, bank_gap: 1400.0, breeze: 0.44, gust_gap: 2000.0, gust_strength: 0.7 }
}

// The most that can be caught on any one crest.
pub table Morning.crest_water(self) -> Int {
  :first_fog  => 700
  :sea_wind   => 550
  :thin_crust => 500
  :wisps      => 400
  :gale       => 250
}

pub table Morning.ridge(self) -> Ridge {
  :first_fog  => Ridge([95.0, 105.0, 100.0], 14 * ticks_per_second, @crest_water())
  :sea_wind   => Ridge([90.0, 105.0, 85.0, 100.0], 11 * ticks_per_second, @crest_water())
  :thin_crust => Ridge([95.0, 85.0, 105.0, 90.0, 100.0, 95.0], 5 * ticks_per_second, @crest_water())
  :wisps      => Ridge([95.0, 80.0, 105.0, 85.0, 100.0], 14 * ticks_per_second, @crest_water())
  :gale       => Ridge([85.0, 100.0, 90.0, 105.0, 90.0, 100.0], 8 * ticks_per_second, @crest_water())
}

// The sun clears the dune after this many ticks.
pub fn Morning.ticks(self) -> Int { @seconds * ticks_per_second }

pub fn Morning.weather(self) -> Weather {
  Weather(@climate(), Int(self), @ridge().length(), @ticks())
}

pub fn Morning.next(self) -> Morning? { Morning.all.get(Int(self) + 1) }

// The stars for coming home with this much drunk.
pub fn Morning.stars(self, drunk: Int) -> Int {
  [@thirst, @plenty, @feast].count(goal => drunk >= goal)
}

// What the next star takes, or the last if they've all been won.
pub fn Morning.goal_after(self, drunk: Int) -> Int {
  [@thirst, @plenty].first_where(goal => drunk < goal) else @feast
}

claim every morning: Morning { 0 < morning.thirst < morning.plenty < morning.feast }

expect [399, 400, 849, 850, 1099, 1100].map(n => Morning.first_fog.stars(n)) == [0, 1, 1, 2, 2, 3]
expect [399, 400, 850, 2000].map(n => Morning.first_fog.goal_after(n)) == [400, 850, 1100, 1100]
expect Morning.first_fog.next() == :sea_wind and Morning.gale.next() is none

test "a best that was saved under the first goals keeps its stars" {
  first_goals = [
    [400, 850, 1100],
    [500, 700, 900],
    [450, 600, 680],
    [400, 550, 700],
    [350, 430, 500],
  ]
  for i, goals in first_goals {
    for below, goal in goals { expect Morning.all[i].stars(goal) > below }
  }
}
