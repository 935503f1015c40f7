fn two_crests() -> Ridge { Ridge([101.0, 60.0], 100, 50) }

fn count_breaks(edit ridge: Ridge, x: F64, ticks: Int) -> Int {
  var breaks = 0
  for _ in 0..ticks {
    if ridge.tread(x) is not none { breaks += 1 }
  }

  breaks
}

test "the ridge rises to each crest, and ends in a hollow" {
  ridge = two_crests()
  expect ridge.length() == 1520.0
  heights = [0.0, 380.0, 760.0, 1140.0, 1520.0].map(x => ridge.height(x))
  expect heights == [0.0, 125.0, 0.0, 84.0, 0.0]
}

test "a hollow is sheltered, and a high crest isn't" {
  expect two_crests().exposure(760.0) == 0.3 and two_crests().exposure(380.0) == 1.0
}

test "the far side of a crest tips the beetle toward its head" {
  expect two_crests().downhill(560.0) > 15.0 and two_crests().downhill(200.0) < -15.0
}

test "a crust breaks once, and that crest alone slumps" {
  var ridge = two_crests()
  expect count_breaks(edit ridge, 380.0, 99) == 0
  expect count_breaks(edit ridge, 380.0, 1) == 1
  expect count_breaks(edit ridge, 380.0, 500) == 0
  expect ridge.height(380.0) == 50.5 and ridge.height(1140.0) == 84.0
}

test "a crust neither wears nor mends while the beetle is off it" {
  var ridge = two_crests()
  expect count_breaks(edit ridge, 380.0, 50) + count_breaks(edit ridge, 500.0, 500) == 0
  expect ridge.crust_at(380.0)?.damage() == 0.5
}

fn count_units(edit ridge: Ridge, x: F64, tries: Int) -> Int {
  var units = 0
  for _ in 0..tries {
    if ridge.give_water(x) { units += 1 }
  }

  units
}

test "a crest has one store of water, from the hollow before it to the hollow after it" {
  var ridge = two_crests()
  expect count_units(edit ridge, 0.0, 20) + count_units(edit ridge, 759.0, 20) == 40
  expect count_units(edit ridge, 380.0, 99) == 10
  expect count_units(edit ridge, 761.0, 20) == 20 and count_units(edit ridge, 1520.0, 99) == 30
}

test "the fog clears over a crest as its last 40 units go, and stays on the next" {
  var ridge = two_crests()
  _ = count_units(edit ridge, 380.0, 10)
  expect ridge.dampness(380.0) == 1.0
  _ = count_units(edit ridge, 380.0, 20)
  expect ridge.dampness(380.0) == 0.5
  _ = count_units(edit ridge, 380.0, 20)
  expect [0.0, 380.0, 760.0, 820.0, 880.0].map(x => ridge.dampness(x)) == [0.0, 0.0, 0.0, 0.5, 1.0]
}
