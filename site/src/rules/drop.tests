fn bead(amount: Amount, surface: Surface = :bump, along: Int = 4000) -> Drop {
  Drop { amount, surface, spot: Spot { across: 0, along } }
}

fn rolls(take drop: Drop, slope: Int) -> Bool {
  drop.advance(slope)
  drop.is_rolling()
}

test "a drop holds on when its pull only equals its grip" {
  expect not rolls(bead(12), 40)
  expect rolls(bead(13), 40) and rolls(bead(12), 41)
  expect smallest_to_roll(:bump, 40) == 13
}

test "wax lets go sooner than a bump" {
  expect rolls(bead(8, surface: :wax), 40) and not rolls(bead(8), 40)
}

test "nothing rolls on the level, or toward the rear" { expect not rolls(bead(5000), each(0, -30)) }

test "a rolling drop stops when the slope eases" {
  expect not rolls(Drop { ..bead(13), speed: 90 }, 20)
}

test "a merged drop sits nearer to the larger of the two, and has its grip" {
  merged = merge(bead(1, surface: :wax, along: 4400), bead(3))
  expect merged == bead(4, along: 4100)
}

test "a rolling drop carries off a larger one that's at rest" {
  merged = merge(bead(9), Drop { ..bead(7, surface: :wax), speed: 50 })
  expect (merged.amount, merged.speed, merged.surface) == (16, 50, :wax)
}

test "drops touch when their edges overlap" {
  expect bead(1).touches(bead(1, along: 4249))
  expect not bead(1).touches(bead(1, along: 4251))
}
