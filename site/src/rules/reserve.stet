// The water that the beetle carries from one morning of a season to the next.
import json { Json }

pub const daily_use = 500
pub const full_reserve = 300

pub type Reserve = Int where 0 <= it <= full_reserve

// A tick catches one unit at most, and the longest morning has this many.
pub type Drunk = Int where 0 <= it <= 4800

pub fn thirst_with(reserve: Reserve) -> Int { daily_use - reserve }

// A morning that was won: the reserve that it began with, and what was drunk.
pub data Win { old_reserve: Reserve, drunk: Drunk } where old_reserve + drunk >= daily_use
pub Win is Json

pub fn Win.reserve(self) -> Reserve {
  claim result == min(@old_reserve + @drunk - 500, 300)

  min(@left_over(), full_reserve)
}

pub fn Win.overflow(self) -> Int {
  claim @old_reserve + @drunk == 500 + @reserve() + result

  // Nothing is thrown away while there's room for it.
  claim result == 0 or (result > 0 and @reserve() == 300)

  max(@left_over() - full_reserve, 0)
}

fn Win.left_over(self) -> Int { @old_reserve + @drunk - daily_use }

test "with a reserve of 150, it takes 350 to win, 650 to fill it and 651 to overflow" {
  wins = [350, 650, 651].map(drunk => Win { old_reserve: 150, drunk })
  expect thirst_with(150) == 350
  expect wins.map(win => (win.reserve(), win.overflow())) == [(0, 0), (300, 0), (300, 1)]
}
