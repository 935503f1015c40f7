import ./helpers/seasons { season_after }

test "more mornings beat more water, and the earlier season keeps a tie" {
  var best: Score? = Score { season: 7, mornings: 3, drunk: 2400 }
  for (number, amounts, holder) in [
    (8, [600, 500, 500].list(), 7),
    (8, [600, 500, 500, 500], 8),
    (9, [500, 500, 500, 600], 8),
    (10, [500, 500, 500, 601], 10),
    (11, [1500, 1500, 1200], 10),
  ] {
    keep_best(edit best, score_of(season_after(number, amounts)) else panic("nothing was won"))
    expect best?.season == holder
  }

  expect best == Score { season: 10, mornings: 4, drunk: 2101 }
}
