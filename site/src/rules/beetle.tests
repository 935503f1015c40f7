fn play(edit beetle: Beetle, input: Input, ticks: Int) {
  for _ in 0..ticks { beetle.advance(input, 1000.0) }
}

test "the rear goes up in a second, and down in half of one" {
  var beetle = Beetle()
  play(edit beetle, Input { lift: :raise }, 90)
  expect beetle.tilt == 60
  play(edit beetle, Input { lift: :lower }, 29)
  expect beetle.tilt == 2
}

test "a headstand is a slow way to walk" {
  var flat = Beetle(), steep = Beetle { tilt: 60 }
  play(edit flat, Input { walk: :forward }, 103)
  play(edit steep, Input { walk: :forward }, 103)
  expect flat.x.is_near(280.0, 0.1) and steep.x.is_near(80.0, 0.1)
}

test "the beetle stops at each end of the ridge" {
  var beetle = Beetle()
  play(edit beetle, Input { walk: :back }, 60)
  expect beetle.x == 0.0
  play(edit beetle, Input { walk: :forward }, 600)
  expect beetle.x == 1000.0
}

test "a strong wind topples a headstand, but not a lower stance" {
  // This is 3,000 over the footing, so the nineteenth tick passes the limit of 55,000.
  var steep = Beetle { tilt: 60 }, low = Beetle { tilt: 22 }
  for _ in 0..18 { expect steep.withstand(80) }
  expect not steep.withstand(80)
  for _ in 0..600 { expect low.withstand(80) }
}

test "a wobble dies away in a lull" {
  var beetle = Beetle { tilt: 60, wobble: 54_000 }
  for _ in 0..78 { expect beetle.withstand(20) }
  expect beetle.unsteadiness() == 0.0
}

test "a fall flattens the beetle and throws it back, whatever the player does" {
  var beetle = Beetle { x: 500.0, tilt: 60 }
  beetle.fall()
  play(edit beetle, Input { walk: :forward, lift: :raise }, 90)
  expect beetle.tilt == 0 and beetle.x < 450.0 and not beetle.is_dazed()
}
