// The proof that the ridge is lower, and so more sheltered, the further it is from a top.
part of ridge

// At `distance` or more from every top, these are limits on the heights of the sand and the crust,
// on the exposure, and on the fog that a beetle feels, as a percentage.
pub table Band | distance: Int | sand: F64 | crust: F64 | exposure: F64 | fog: Int {
  shoulder     | 100           | 87.1      | 13.7       | 0.866         | 75
  flank        | 160           | 64.9      | 0.01       | 0.665         | 44
  foot         | 220           | 40.3      | 0.01       | 0.527         | 28
  hollow       | 290           | 15.0      | 0.01       | 0.386         | 15
}

pub spec fn Ridge.is_in(self, x: F64, band: Band) -> Bool {
  every crest in @crests { (x - crest.center).abs() >= F64(band.distance) }
}

// The thickest fog that a beetle could feel at this place.
pub spec fn Ridge.fog_limit(self, x: F64) -> Int {
  if @is_in(x, :hollow) { return Band.hollow.fog }
  if @is_in(x, :foot) { return Band.foot.fog }
  if @is_in(x, :flank) { return Band.flank.fog }
  if @is_in(x, :shoulder) { Band.shoulder.fog } else { 100 }
}

pub proof fn band_is_sheltered(ridge: Ridge, x: F64, band: Band) {
  require ridge.crests.size <= 6, 0.0 <= x <= 5000.0, ridge.is_in(x, band)
  claim 0.0 <= ridge.exposure(x) <= band.exposure

  prove every crest in ridge.crests { 0.0 <= crest.center <= 5000.0 }
  prove every crest in ridge.crests {
    is_bump(crest, x, crest.sand_height(x), band.sand)
      and is_bump(crest, x, crest.crust_height(x), band.crust)
  } by {
    crest_is_low(crest, x, band)
  }

  bumps_add_up(ridge, x, crest => crest.sand_height(x), band.sand, ridge.crests.size)
  bumps_add_up(ridge, x, crest => crest.crust_height(x), band.crust, ridge.crests.size)
  prove 0.0 <= ridge.sand_height(x) <= band.sand + 0.07
  prove 0.0 <= ridge.crests.sum(crest => crest.crust_height(x)) <= band.crust + 0.07
  prove 0.0 <= ridge.height(x) <= band.sand + band.crust + 0.15 by { cases band }
  cases band
}

spec fn is_bump(crest: Crest, x: F64, height: F64, limit: F64) -> Bool {
  0.0 <= height <= limit and (height <= 0.005 or (x - crest.center).abs() < 379.99)
}

// Crests don't overlap, so the first so many together are no higher than one.
proof fn bumps_add_up(ridge: Ridge, x: F64, height: fn(Crest) -> F64, limit: F64, count: Int) {
  require 0 <= count <= ridge.crests.size <= 6, 0.0 <= x <= 5000.0, 0.0 <= limit <= 200.0
  require every crest in ridge.crests { is_bump(crest, x, height(crest), limit) }

  total = ridge.crests[..count].sum(height)
  rounding = 0.01 * F64(count)
  claim 0.0 <= total <= limit + rounding
  claim if x >= crest_spacing * F64(count) { total <= rounding }

  if count > 0 {
    bumps_add_up(ridge, x, height, limit, count - 1)
    last = ridge.crests[count - 1]
    prove identical(total, ridge.crests[..count - 1].sum(height) + height(last))
    prove is_bump(last, x, height(last), limit)
    prove x >= crest_spacing * F64(count - 1) or height(last) <= 0.005 by { cases count }
    prove x < crest_spacing * F64(count) or height(last) <= 0.005 by { cases count }
    cases count
  }
}

proof fn crest_is_low(crest: Crest, x: F64, band: Band) {
  distance = (x - crest.center).abs()

  require F64(band.distance) <= distance <= 10_000.0

  claim 0.0 <= crest.sand_height(x) <= band.sand
  claim 0.0 <= crest.crust_height(x) <= band.crust
  claim if distance >= 379.99 {
    crest.sand_height(x) <= 0.005 and crest.crust_height(x) <= 0.005
  }

  cases band
}

pub proof fn dampness_is_a_share(ridge: Ridge, x: F64) {
  require ridge.crests.size <= 6, 0.0 <= x <= 5000.0

  claim 0.0 <= ridge.dampness(x) <= 1.0

  clearings_add_up(ridge, x, ridge.crests.size)
}

proof fn clearings_add_up(ridge: Ridge, x: F64, count: Int) {
  require 0 <= count <= ridge.crests.size <= 6, 0.0 <= x <= 5000.0

  claim 0.0 <= ridge.crests[..count].sum(crest => crest.clearing(x)) <= 2.0 * F64(count)

  if count > 0 {
    clearings_add_up(ridge, x, count - 1)
    prove 0.0 <= ridge.crests[count - 1].center <= 5000.0
    cases count
  }
}
