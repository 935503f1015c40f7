// The season in progress, as the browser keeps it.
import storage
import ./rules/game { Game }
import ./rules/season { Attempt, Season, SeasonNumber }

live saved = storage.slot<Season?>("season", none, shows_notice: false)
pub live season = @saved.value
pub live next_attempt = @season?.next_attempt()

pub fn begin(number: SeasonNumber) { @saved.set(Season(number)) }

pub fn take_try(attempt: Attempt) {
  @saved.change(it => {
    if edit it is some(season) { _ = season.take_try(attempt) }
  })
}

pub fn add(game: Game) {
  @saved.change(it => {
    if edit it is some(season) { season.add(game) }
  })
}

pub fn see_end() {
  @saved.change(it => {
    if edit it is some(season) { season.see_end() }
  })
}
