// The season in progress and the best season, as the browser keeps them.
import json
import storage
import ./rules/best_season { Score, keep_best, score_of }
import ./rules/game { Game }
import ./rules/season { Attempt, Season, SeasonNumber }

const season_key = "season"
const best_key = "best_season"

live saved = storage.slot<Season?>(season_key, none, shows_notice: false)
pub live season = @saved.value
pub live next_attempt = @season?.next_attempt()

// The damaged text is still there if the season that replaced it couldn't be saved.
pub live is_damaged = @saved.is_unreadable and @season is none

// The best is kept apart, so that it outlasts a damaged season.
live saved_best = storage.slot<Score?>(best_key, none, shows_notice: false)
pub live best = @saved_best.value

// The seasons that beginning another would end. After a failed save this window keeps to its own,
// so the one on the device may be another window's.
pub fn seasons_in_play() -> List<Season> {
  @saved.read_again()
  on_device = json.try_decode<Season>(Storage.get(:local, season_key) else "")
  [@season, on_device].filter_map(season => season).filter(season => season.may_be_in_play())
}

pub fn begin(number: SeasonNumber) { @saved.set(Season(number)) }

// Returns false if the try isn't the season's next, as when another window has taken it.
pub fn take_try(attempt: Attempt) -> Bool {
  is_taken =
    @saved.change(it => if edit it is some(season) { season.take_try(attempt) } else { false })

  retry_best()
  is_taken
}

pub fn end_try(attempt: Attempt) {
  // A window that has been overtaken writes nothing, since the other may be saving just now.
  if @season?.has_taken(attempt) != true { return }
  @saved.change(it => {
    if edit it is some(season) { season.end_try(attempt) }
  })
}

pub fn add(game: Game) {
  @saved.change(it => {
    if edit it is some(season) { season.add(game) }
  })

  retry_best()
  score = score_of(@season else return) else return
  @saved_best.change(it => keep_best(edit it, score))
}

// There may be room by now for a best that couldn't be saved. Its slot can't change what another
// window has saved since, so it's set to the better of the two. This earlier one keeps a tie.
fn retry_best() {
  if not @saved_best.has_failed { return }
  var better = copy @best
  if json.try_decode<Score>(Storage.get(:local, best_key) else "") is some(on_device) {
    keep_best(edit better, on_device)
  }

  @saved_best.set(better)
}

// Returns false if the game's win still stands. The best is never lowered, so it's left alone.
pub fn replay(game: Game) -> Bool {
  @saved.change(it => if edit it is some(season) { season.replay(game) } else { false })
}

pub fn see_end() {
  @saved.change(it => {
    if edit it is some(season) { season.see_end() }
  })
}

pub fn drop_if_damaged() {
  @saved.read_again()
  if @is_damaged { _ = Storage.set(:local, season_key, none) }
}

pub view Unsaved() {
  // One line is all that a result has room for on the smallest phone.
  if @saved.has_failed and @saved_best.has_failed {
    <p class="alarm" role="alert">
      "Neither this season nor your best season is saved on this device."
    </p>
  } else if @saved.has_failed {
    <p class="alarm" role="alert">"This season isn’t saved on this device."</p>
  } else if @saved_best.has_failed {
    <p class="alarm" role="alert">"Your best season isn’t saved on this device."</p>
  }
}
