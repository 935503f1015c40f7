// One morning on the ridge, a tick at a time. The same inputs always give the same game.
import random
import ./beetle { Beetle, Input, flat_walk, intercepted, is_stride }
import ./drop { Drop }
import ./dry_morning { DryMorning }
import ./morning { Morning, ticks_per_second }
import ./reserve { full_reserve }
import ./ridge {
  Band, Crest, Ridge, band_is_sheltered, crest_spacing, dampness_is_a_share, gave_only_at,
  has_same_crusts,
}
import ./season { Attempt, SpareTries }
import ./shell { Shell, are_on_course }
import ./spot { Spot, bumps }
import ./weather { Percent, Weather, to_percent }

part one_crest

// It takes this much intercepted fog to make a unit of water, and this much dryness to lose one.
const mist_per_unit = 8000
const dryness_per_unit = 45_000

// What's being played: one of the five mornings, or a try at one of a season's.
pub type Outing = single(Morning) | in_season(Attempt)

pub type Outcome = home | sunstruck

// What happened in a tick, for the page to show and play.
pub type Event = drank(Int) | spilled(Drop) | crumbled(Crest) | stumbled

pub type Game {
  pub readonly outing: Outing,
  seconds: Int,
  pub readonly ridge: Ridge,
  pub readonly weather: Weather,
  pub readonly beetle: Beetle = Beetle(),
  pub readonly shell: Shell = Shell(),
  pub readonly tick: Int = 0,
  pub readonly stumbles: Int = 0,
  // These build up toward the next unit that's caught, and the next that evaporates.
  mist: Int = 0,
  dryness: Int = 0,
  rng: random.Rng,
}
  // Every unit that's caught comes from a crest, and none gives more than the morning allows.
  claim @shell.caught == @ridge.crests.sum(crest => crest.given)
  claim every crest in @ridge.crests { crest.water == crest_water_of(@outing) }
  claim @seconds == seconds_of(@outing)
  // The beetle stays on the ridge, and the fog never owes it a whole unit.
  claim @ridge.crests.size <= 6 and 0.0 <= @beetle.x <= @ridge.length() <= 5000.0
  claim 0 <= @mist < mist_per_unit
  // Nothing is spilled without a stumble.
  claim @stumbles > 0 or (@stumbles == 0 and @shell.spilled == 0 and are_on_course(@shell.drops))

spec fn crest_water_of(outing: Outing) -> Int {
  match outing {
    :single(morning) => morning.crest_water()
    :in_season(attempt) => DryMorning(attempt.season, attempt.morning).crest_water
  }
}

spec fn seconds_of(outing: Outing) -> Int {
  match outing {
    :single(morning) => morning.seconds
    :in_season(attempt) => DryMorning(attempt.season, attempt.morning).seconds
  }
}

pub fn Game.new(morning: Morning) -> Game { Game.of(:single(morning)) }

pub fn Game.of(outing: Outing) -> Game {
  claim result.outing == outing

  match outing {
    :single(morning) => Game {
      outing,
      seconds: morning.seconds,
      ridge: morning.ridge(),
      weather: morning.weather(),
      rng: random.new(Int(morning)),
    }
    :in_season(attempt) => {
      morning = DryMorning(attempt.season, attempt.morning)
      Game {
        outing,
        seconds: morning.seconds,
        ridge: morning.ridge(),
        weather: morning.weather(),
        rng: random.new(morning.seed),
      }
    }
  }
}

// Another try at a season's morning begins with the same ridge, weather, thirst and all else.
pub proof fn tries_begin_alike(attempt: Attempt, spare_tries: SpareTries) {
  spec first = Game.of(:in_season(attempt))
  spec again = Game.of(:in_season(Attempt { ..attempt, spare_tries }))
  claim identical(again, Game { ..first, outing: again.outing })
    and again.thirst() == first.thirst()
}

// This is none in a season.
pub fn Game.morning(self) -> Morning? {
  if @outing is :single(morning) { morning } else { none }
}

// This is none outside a season.
pub fn Game.attempt(self) -> Attempt? {
  if @outing is :in_season(attempt) { attempt } else { none }
}

pub fn Game.thirst(self) -> Int {
  claim if @outing is :single(morning) { result == morning.thirst }
  claim if @outing is :in_season(attempt) { result == 500 - attempt.reserve }

  match @outing {
    :single(morning) => morning.thirst
    :in_season(attempt) => attempt.thirst()
  }
}

// What the water gauge runs to.
pub fn Game.goal(self) -> Int {
  if @outing is :single(morning) { return morning.goal_after(@shell.drunk) }
  if @is_quenched() { @thirst() + full_reserve } else { @thirst() }
}

// The stars for coming home with what has been drunk so far.
pub fn Game.stars(self) -> Int {
  claim result == (if @outing is :single(morning) { morning.stars(@shell.drunk) } else { 0 })

  @morning()?.stars(@shell.drunk) else 0
}

pub fn Game.is_quenched(self) -> Bool { @shell.drunk >= @thirst() }

pub fn Game.is_at_burrow(self) -> Bool { @beetle.x >= @ridge.length() }

fn Game.ticks(self) -> Int { @seconds * ticks_per_second }

pub fn Game.ticks_left(self) -> Int { @ticks() - @tick }

pub fn Game.seconds_left(self) -> Int { @ticks_left().ceil_div(ticks_per_second) }

pub fn Game.centimeters_left(self) -> Int {
  ((@ridge.length() - @beetle.x) / 100.0).ceil().to_int_clamped()
}

// This goes from 0 at the start to 1 as the sun clears the dune.
pub fn Game.dawn(self) -> F64 { F64(@tick) / F64(@ticks()) }

pub fn Game.outcome(self) -> Outcome? {
  spec is_before_sunrise = @tick < @seconds * 60
  claim (result == :home)
    == (is_before_sunrise and @shell.drunk >= @thirst() and @beetle.x >= @ridge.length())
  claim (result == :sunstruck) == not is_before_sunrise

  if @ticks_left() <= 0 { return :sunstruck }
  if @is_quenched() and @is_at_burrow() { :home } else { none }
}

// The fog over this place, from 0 to 1, before any shelter.
pub fn Game.fog_over(self, x: F64) -> F64 { @weather.fog(x) * @ridge.dampness(x) }

// Shelter takes away more of the fog than of the wind, so that no safe spot is also a rich one.
pub fn Game.fog(self) -> Percent { @felt(@fog_over(@beetle.x) * @ridge.exposure(@beetle.x)) }

pub fn Game.wind(self) -> Percent { @felt(@weather.wind(@beetle.x)) }

// The wind that's left between gusts.
pub fn Game.breeze(self) -> Percent { @felt(@weather.breeze()) }

pub fn Game.wind_ahead(self, ticks: Int) -> Percent { @felt(@weather.wind_ahead(@beetle.x, ticks)) }

fn Game.felt(self, strength: F64) -> Percent { to_percent(strength * @ridge.exposure(@beetle.x)) }

// The slope of the shell is the beetle's own tilt and the ground's together.
fn Game.slope(self) -> Int {
  @beetle.tilt + @ridge.downhill(@beetle.x).round().to_int_clamped(-30, 30)
}

pub fn Game.advance(edit self, input: Input) -> List<Event> {
  // A morning that has ended stays as it was, and one that hasn't moves toward sunrise.
  claim if old @outcome() is none { @tick == old @tick + 1 } else { identical(self, old self) }

  // Nothing takes back what has been drunk.
  claim @shell.drunk >= old @shell.drunk

  // The drops go by the beetle's own tilt, give or take the ground's.
  claim if old @outcome() is none { -30 <= @shell.slope - @beetle.tilt <= 30 }

  // A unit is counted against the crest underfoot. At the very bottom of a hollow, either will do.
  claim gave_only_at(@beetle.x, old @ridge, @ridge)
  claim @shell.caught <= old @shell.caught + 1

  // All the fog that the stance meets goes to make water, as long as the crest has any. That's the
  // fog where the beetle has stepped to, before this tick has dried or worn the ridge.
  claim if old @outcome() is none and (old @ridge).has_water_at(@beetle.x) {
    fog = fog_met(@weather, old @ridge, @beetle.x)
    @gathered() == old @gathered() + intercepted(@beetle.tilt, fog)
  }

  // The proof about one crest goes by how much a tick can catch, and how far it takes a flat walk.
  claim if old @outcome() is none and old @beetle.is_striding() and input == flat_walk {
    @gathered() <= old @gathered() + 10 * (old @ridge).fog_limit(@beetle.x)
      and (@beetle.is_dazed() or is_stride(old @beetle, @beetle, @ridge.length()))
  }

  // Every fall shakes every bead, and is counted and announced. Nothing else is.
  claim if old @outcome() is none and has_fallen(old @beetle, @beetle) {
    @stumbles == old @stumbles + 1
      and result.has(:stumbled)
      and every drop in @shell.drops { drop.skid != 0 }
  } else {
    @stumbles == old @stumbles and not result.has(:stumbled)
  }

  // A crust that breaks always fells the beetle, and nothing else fells one that's crouching.
  claim if not has_same_crusts(old @ridge, @ridge) {
    has_fallen(old @beetle, @beetle)
  } else if @beetle.tilt <= 15 {
    @stumbles == old @stumbles
  }

  var events = List<Event>()
  if @outcome() is not none { return events }
  @tick += 1
  @weather.advance()
  @beetle.advance(input, @ridge.length())
  @catch_fog()
  @dry_out()
  @move_water(edit events)
  @keep_footing(edit events)
  events
}

// A daze wears off by one each tick, unless the beetle is knocked down in that tick.
spec fn has_fallen(before: Beetle, after: Beetle) -> Bool { after.daze > max(before.daze - 1, 0) }

spec fn fog_met(weather: Weather, ridge: Ridge, x: F64) -> Percent {
  to_percent(weather.fog(x) * ridge.dampness(x) * ridge.exposure(x) * ridge.exposure(x))
}

// All the fog that the beetle has intercepted and kept, whether or not it's water yet.
spec fn Game.gathered(self) -> Int { mist_per_unit * @shell.caught + @mist }

fn Game.catch_fog(edit self) {
  claim gave_only_at(@beetle.x, old @ridge, @ridge)
  claim if (old @ridge).has_water_at(@beetle.x) {
    @gathered() == old @gathered() + intercepted(@beetle.tilt, old @fog())
  }

  claim if @beetle.tilt == 0 {
    @gathered() <= old @gathered() + 10 * old @ridge.fog_limit(@beetle.x)
  }

  proof fog_is_limited(self)
  @mist += intercepted(@beetle.tilt, @fog())
  if @mist < mist_per_unit { return }
  @mist -= mist_per_unit
  if not @ridge.give_water(@beetle.x) { return }
  if @rng.chance(0.85) {
    // The lesser of two draws favors the rear, which stands highest in the fog.
    @shell.collect(bumps[min(@rng.below(bumps.size), @rng.below(bumps.size))], :bump)
  } else {
    @shell.collect(Spot { across: @rng.between(-900, 900), along: @rng.between(500, 7000) }, :wax)
  }
}

// Many small beads dry faster than a few large ones, and more so in clear air and near sunrise.
fn Game.dry_out(edit self) {
  count = @shell.drops.size
  @dryness += count * (100 - @fog() + to_percent(@dawn().powi(3)))
  if @dryness < dryness_per_unit or count == 0 { return }
  @dryness -= dryness_per_unit
  @shell.evaporate(@rng.below(count))
}

fn Game.move_water(edit self, edit events: List<Event>) {
  drunk_before = @shell.drunk
  fallen = @shell.advance(@slope())
  for drop in fallen { events.push(:spilled(drop)) }
  if @shell.drunk > drunk_before { events.push(:drank(@shell.drunk - drunk_before)) }
}

fn Game.keep_footing(edit self, edit events: List<Event>) {
  if @ridge.tread(@beetle.x) is some(crest) {
    events.push(:crumbled(crest))
  } else if @beetle.withstand(@wind()) {
    return
  }

  @beetle.fall()
  @shell.shake(if @rng.chance(0.5) { :left } else { :right })
  @stumbles += 1
  events.push(:stumbled)
}
