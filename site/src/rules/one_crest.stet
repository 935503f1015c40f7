// The proof that one crest earns one star at most.
part of game

// A flat walk over all the other crests catches less than this, as `play_one_crest` shows.
const passing_units = 100

pub proof fn one_crest_earns_one_star(game: Game) {
  claim every crest in game.ridge.crests {
    if game.shell.caught - crest.given < passing_units { game.stars() <= 1 }
  }
}

// Walks flat to a crest, follows any plan for as long as that stays on it, and walks flat home. The
// play stops short if the beetle stumbles on a walk, or doesn't leave the crest flat and to the
// right.
pub fn play_one_crest(outing: Outing, crest: Int, plan: [Input]) -> Game? {
  claim if result is some(game) {
    0 <= crest < game.ridge.crests.size
      and game.caught_off(crest) < passing_units
      and game.outing == outing
      and game.stars() <= 1
  }

  var game = Game.of(outing)
  count = game.ridge.crests.size
  if not (0 <= crest < count) { return none }
  walk_flat(edit game, 0, crest)
  stay_on(edit game, crest, plan)
  if game.beetle.x >= hollow(crest + 1) - 1.0 { walk_flat(edit game, crest + 1, count) }
  game
}

spec fn Game.caught_off(self, crest: Int) -> Int {
  require 0 <= crest < @ridge.crests.size

  @shell.caught - @ridge.crests[crest].given
}

// The place where this crest begins.
fn hollow(crest: Int) -> F64 { crest_spacing * F64(crest) }

// Only the tick that steps off the crest can catch a unit elsewhere.
fn stay_on(edit game: Game, crest: Int, plan: [Input]) {
  proved require 0 <= crest < game.ridge.crests.size
  claim follows(old game, game) and game.caught_off(crest) <= old game.caught_off(crest) + 1

  for input in plan {
    invariant follows(old game, game) and game.caught_off(crest) == old game.caught_off(crest)

    spec before = game.ridge.crests
    _ = game.advance(input)
    if any i in 0..game.ridge.crests.size {
      i != crest and game.ridge.crests[i].spans(game.beetle.x)
    } {
      return
    }

    proof only_one_gave(before, game.ridge.crests, crest, before.size)
  }
}

proof fn only_one_gave(before: [Crest], after: [Crest], giver: Int, count: Int) {
  require 0 <= count <= before.size, before.size == after.size, 0 <= giver < before.size
  require every i, crest in before { i == giver or after[i].given == crest.given }

  gain = after[..count].sum(crest => crest.given) - before[..count].sum(crest => crest.given)
  claim gain == (if giver < count { after[giver].given - before[giver].given } else { 0 })

  if count > 0 { only_one_gave(before, after, giver, count - 1) }
}

// Walks from one hollow to another, which catches no more than 19 units a crest in any weather.
fn walk_flat(edit game: Game, from: Int, to: Int) {
  proved require 0 <= from <= to <= game.ridge.crests.size, game.beetle.x >= hollow(from) - 1.0
  claim follows(old game, game)
  claim game.shell.caught <= old game.shell.caught + 19 * (to - from) + 1

  spec start = allowance(crest_span * from - 200)
  proof progress_at_hollow(game.beetle, from)
  while game.outcome() is none and game.beetle.is_striding() and game.beetle.x < hollow(to) {
    invariant follows(old game, game)
    invariant game.gathered() - old game.gathered() <= mist_per_unit * (19 * (to - from) + 1)
    invariant if game.beetle.is_striding() and game.beetle.x < hollow(to) {
      least_stride * (game.gathered() - old game.gathered())
        <= allowance(progress(game.beetle)) - start
    }

    spec before = game
    _ = game.advance(flat_walk)
    proof {
      progress_at_hollow(before.beetle, to)
      allowance_between_hollows(progress(before.beetle), from, to)
      prove hollow(to) <= game.ridge.length()
      if game.beetle.is_striding() and game.beetle.x < hollow(to) {
        stride_is_allowed(before.ridge, before.beetle, game.beetle)
      }
    }
  }
}

// Whether this could be the same game, later on.
spec fn follows(earlier: Game, later: Game) -> Bool {
  later.outing == earlier.outing
    and later.ridge.crests.size == earlier.ridge.crests.size
    and every i, crest in earlier.ridge.crests { later.ridge.crests[i].given >= crest.given }
}

// A walk's progress is in hundredths of a length, as are a crest and the least that a tick gains.
const crest_span = 76_000
const least_stride = 279

spec fn progress(beetle: Beetle) -> Int {
  opaque
  (100.0 * (beetle.x + 3.0 * beetle.pace)).to_int_clamped(0, 1_000_000)
}

// The most that a flat walk can have gathered by this point, times `least_stride`. It's the area
// under the limits on the fog, which go up in steps toward each top.
spec fn allowance(point: Int) -> Int {
  opaque
  point.floor_div(crest_span) * allowance_on_crest(crest_span)
    + allowance_on_crest(point.floor_mod(crest_span))
}

spec fn allowance_on_crest(point: Int) -> Int {
  10 * (
    Band.hollow.fog * point + (Band.foot.fog - Band.hollow.fog) * walked_above(:hollow, point)
      + (Band.flank.fog - Band.foot.fog) * walked_above(:foot, point)
      + (Band.shoulder.fog - Band.flank.fog) * walked_above(:flank, point)
      + (100 - Band.shoulder.fog) * walked_above(:shoulder, point)
  )
}

// The margins allow for one stride, and for `progress` being ahead of the beetle.
spec fn walked_above(band: Band, point: Int) -> Int {
  first = crest_span / 2 - 100 * band.distance - 300
  last = crest_span / 2 + 100 * band.distance + 850
  min(max(point, first), last) - first
}

proof fn progress_at_hollow(beetle: Beetle, crest: Int) {
  require 0 <= crest <= 6, 0.0 <= beetle.x <= 5000.0

  claim if beetle.is_striding() and beetle.x >= hollow(crest) - 1.0 {
    progress(beetle) >= crest_span * crest - 200
  }

  claim if beetle.is_striding() and beetle.x < hollow(crest) {
    progress(beetle) <= crest_span * crest + 850
  }
}

proof fn allowance_between_hollows(point: Int, from: Int, to: Int) {
  require from <= to

  gain = allowance(point) - allowance(crest_span * from - 200)
  claim if point >= crest_span * from - 200 { gain >= 0 }
  claim if point <= crest_span * to + 850 {
    gain <= least_stride * (mist_per_unit * 19 * (to - from) + 1000)
  }

  unfold allowance(point)
}

proof fn stride_is_allowed(ridge: Ridge, before: Beetle, after: Beetle) {
  require ridge.crests.size <= 6,
    0.0 <= before.x <= 5000.0,
    0.0 <= after.x < ridge.length() <= 5000.0
  require before.is_striding(), is_stride(before, after, ridge.length())

  (from, to) = (progress(before), progress(after))
  claim least_stride * 10 * ridge.fog_limit(after.x) <= allowance(to) - allowance(from)

  prove least_stride <= to - from <= 281

  // Wherever the fog can be thicker than a band's limit, the whole stride is on the step above it.
  prove every band: Band { ridge.is_in(after.x, band) or is_above(band, to) } by {
    progress_above(ridge, after, band)
  }
}

spec fn is_above(band: Band, point: Int) -> Bool {
  -100 * band.distance - 10
    <= point.floor_mod(crest_span) - crest_span / 2
    <= 100 * band.distance + 850
}

proof fn progress_above(ridge: Ridge, beetle: Beetle, band: Band) {
  require ridge.crests.size <= 6, 0.0 <= beetle.x <= 5000.0, beetle.is_striding()

  claim ridge.is_in(beetle.x, band) or is_above(band, progress(beetle))

  reach = F64(band.distance)
  if ridge.crests.find_where(crest => not ((beetle.x - crest.center).abs() >= reach)) is some(i) {
    center = ridge.crests[i].center
    prove 0.0 <= center <= 5000.0 and (center - (760.0 * F64(i) + 380.0)).abs() <= 0.001
    prove -2.0 <= F64(progress(beetle)) - 100.0 * beetle.x <= 842.0 by { unfold progress(beetle) }
    in_hundredths(beetle.x, progress(beetle), center, i, band.distance)
  }
}

proof fn in_hundredths(x: F64, point: Int, center: F64, crest: Int, distance: Int) {
  require 0.0 <= x <= 5000.0, 0 <= point <= 1_000_000, -2.0 <= F64(point) - 100.0 * x <= 842.0
  require 0 <= crest < 6,
    0.0 <= center <= 5000.0,
    (center - (760.0 * F64(crest) + 380.0)).abs() <= 0.001
  require 0 <= distance <= 380, (x - center).abs() < F64(distance)

  claim -100 * distance - 10 <= point - crest_span * crest - crest_span / 2 <= 100 * distance + 850

  prove F64(point - 76_000 * crest + 100 * distance) >= 37_994.0
  prove F64(point - 76_000 * crest - 100 * distance) <= 38_846.0
}

proof fn fog_is_limited(game: Game) {
  claim game.fog() <= game.ridge.fog_limit(game.beetle.x)

  prove every band: Band {
    if game.ridge.is_in(game.beetle.x, band) { game.fog() <= band.fog }
  } by {
    fog_is_sheltered(game, band)
  }
}

proof fn fog_is_sheltered(game: Game, band: Band) {
  x = game.beetle.x

  require game.ridge.crests.size <= 6, 0.0 <= x <= 5000.0, game.ridge.is_in(x, band)

  claim game.fog() <= band.fog

  band_is_sheltered(game.ridge, x, band)
  dampness_is_a_share(game.ridge, x)
  shelter_thins_fog(game.weather.fog(x), game.ridge.dampness(x), game.ridge.exposure(x), band)
}

proof fn shelter_thins_fog(fog: F64, dampness: F64, exposure: F64, band: Band) {
  require not (fog > 1.0), 0.0 <= dampness <= 1.0, 0.0 <= exposure <= band.exposure

  claim to_percent(fog * dampness * exposure * exposure) <= band.fog

  cases band, fog >= 0.0
}
