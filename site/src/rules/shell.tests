fn pour(edit shell: Shell, units: Int, across: Int = 0, along: Int = 3000) {
  for _ in 0..units { shell.collect(Spot { across, along }, :bump) }
}

fn hold_slope(edit shell: Shell, slope: Int, ticks: Int = 300) {
  for _ in 0..ticks { _ = shell.advance(slope) }
}

fn amounts(shell: Shell) -> List<Int> { shell.drops.map(drop => Int(drop.amount)).sorted() }

test "units that land together make one drop" {
  var shell = Shell()
  pour(edit shell, 5)
  pour(edit shell, 2, along: 6000)
  expect amounts(shell) == [2, 5]
}

test "a unit that lands between two drops joins all three" {
  var shell = Shell()
  pour(edit shell, 4, along: 3000)
  pour(edit shell, 4, along: 3500)
  expect amounts(shell) == [4, 4]
  pour(edit shell, 1, along: 3250)
  expect amounts(shell) == [9]
}

test "a rolling drop sweeps its groove into the mouth, and leaves the others" {
  var shell = Shell()
  pour(edit shell, 13)
  pour(edit shell, 3, along: 6000)
  pour(edit shell, 4, across: 700, along: 5000)
  hold_slope(edit shell, 36)
  expect shell.drunk == 0
  hold_slope(edit shell, 37)
  expect shell.drunk == 16 and amounts(shell) == [4]
}

test "a shake spills the drop near the rim, and moves the one that's far from it" {
  var shell = Shell()
  pour(edit shell, 6, across: 700)
  pour(edit shell, 2, across: -700)
  shell.shake(:right)
  hold_slope(edit shell, 0)
  expect shell.spilled == 6 and amounts(shell) == [2]
  expect shell.drops[0].spot.across > -300 and shell.drops[0].spot.along == 3000
  expect shell.drops[0].skid == 0
}

test "a drop dries a unit at a time, until it's gone" {
  var shell = Shell()
  pour(edit shell, 2)
  shell.evaporate(0)
  expect amounts(shell) == [1]
  shell.evaporate(0)
  expect shell.drops.is_empty() and shell.evaporated == 2
}

type Step =
  | pour(units: u8, across: i8, along: u8)
  | tilt(slope: i8, ticks: u8)
  | shake(Side)
  | dry(u8)

test "drops that touch never stay apart" (steps: List<Step>) {
  var shell = Shell()
  for step in steps {
    match step {
      :pour(units, across, along) => pour(edit shell, units % 20, 7 * Int(across), 35 * Int(along))
      :tilt(slope, ticks) => hold_slope(edit shell, slope, ticks % 40)
      :shake(side) => shell.shake(side)
      :dry(index) => if not shell.drops.is_empty() {
        shell.evaporate(Int(index) % shell.drops.size)
      }
    }

    for i, drop in shell.drops {
      expect not shell.drops[..i].any(other => other.touches(drop))
    }
  }
}
