// The best season so far.
import json { Json }
import ./season { MorningNumber, Season, SeasonNumber }

// How many mornings were won, and what was drunk on them.
pub data Score { season: SeasonNumber, mornings: MorningNumber, drunk: Int where it >= 0 }
pub Score is Json

// This is none until a morning has been won.
pub fn score_of(season: Season) -> Score? {
  claim (result is none) == season.wins.is_empty()
  claim if result is some(score) {
    score.season == season.number
      and score.mornings == season.wins.size
      and score.drunk == season.wins.sum(win => Int(win.drunk))
  }

  if season.wins.is_empty() { return none }
  Score { season: season.number, mornings: season.wins.size, drunk: season.totals().drunk }
}

pub fn keep_best(edit best: Score?, score: Score) {
  // A best is never lost or lowered.
  claim best is some(now) and not is_behind(now, score)
  claim if old best is some(before) { best is some(now) and not is_behind(now, before) }

  // Only a higher score replaces it, so the earlier keeps a tie.
  claim best
    == (if old best is some(before) and not is_behind(before, score) { before } else { score })

  if best is some(kept) and (kept.mornings, kept.drunk) >= (score.mornings, score.drunk) { return }
  best = score
}

spec fn is_behind(a: Score, b: Score) -> Bool {
  a.mornings < b.mornings or (a.mornings == b.mornings and a.drunk < b.drunk)
}
