// The most that the beetle has brought home on each morning.
import json { Json }
import ./game { Game }
import ./morning { Morning }

// The keys are the mornings' names.
pub data Records { drunk: Map<Text, Int> = Map() }
pub Records is Json

pub fn read_records(text: Str) -> Records? {
  whole = json.try_decode<Records>(text)
  if whole is not none { whole } else { salvage(text) }
}

// The bests that can still be read from damaged records, or none if there aren't any.
fn salvage(text: Str) -> Records? {
  options = json.Options { allow_duplicates: true, keep_deeper_raw: true }
  saved = json.parse_with(text, options) catch _ { return none }
  var drunk = Map<Text, Int>()
  for entry in try saved.at("drunk").as_object() {
    best = entry.value.decode<Int>() catch _ { continue }
    drunk[entry.name] = max(best, drunk.get(entry.name) else 0)
  }

  if drunk.is_empty() { none } else { Records { drunk } }
}

pub fn Records.best(self, morning: Morning) -> Int { @drunk.get(morning.name) else 0 }

pub fn Records.stars(self, morning: Morning) -> Int { morning.stars(@best(morning)) }

// Keeps the better of the two for each morning.
pub fn Records.merge(edit self, other: Records) {
  claim every morning: Morning {
    @best(morning) == max((old self).best(morning), other.best(morning))
  }

  for morning in Morning.all {
    if other.best(morning) > @best(morning) { @drunk[morning.name] = other.best(morning) }
  }
}

pub fn Records.add(edit self, game: Game) {
  // A record is never lowered, and a morning that wasn't won, or was a season's, sets none.
  claim every morning: Morning { @best(morning) >= (old self).best(morning) }
  claim every morning: Morning {
    game.outing == :single(morning) or @best(morning) == (old self).best(morning)
  }

  claim if game.outing is :single(morning) and game.outcome() == :home {
    @best(morning) == max(old @best(morning), game.shell.drunk)
  } else {
    identical(self, old self)
  }

  morning = game.morning() else return
  if game.outcome() == :home and game.shell.drunk > @best(morning) {
    @drunk[morning.name] = game.shell.drunk
  }
}
