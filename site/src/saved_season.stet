// The season in progress and the best season, as the browser keeps them.
import json
import storage
import ./rules/best_season { Score, keep_best, score_of }
import ./rules/game { Game }
import ./rules/season { Attempt, Season, SeasonNumber }
import ./saving

const season_key = "season"
const best_key = "best_season"

live saved = storage.slot<Season?>(season_key, none, shows_notice: false)
pub live season = @saved.value
pub live next_attempt = @season?.next_attempt()

// The damaged text is still there if the season that replaced it couldn't be saved.
pub live is_damaged = @saved.is_unreadable and @season is none

// The best is kept apart, so that it outlasts a damaged season.
live saved_best = storage.slot<Score?>(best_key, none, shows_notice: false)
pub live best = @saved_best.value

// The seasons that beginning another would end. After a failed save this window keeps to its own,
// so the one on the device may be another window's.
pub fn seasons_in_play() -> List<Season> {
  @saved.read_again()
  on_device = saving.on_device(season_key, json.try_decode<Season>)
  [@season, on_device].filter_map(season => season).filter(season => season.may_be_in_play())
}

pub fn begin(number: SeasonNumber) { @saved.set(Season(number)) }

// Changes the saved season and returns the answer, or returns none if there's no season.
fn change<R: Owned>(make_change: pure fn(edit Season) -> R) -> ignorable R? {
  @saved.change(it => if edit it is some(season) { some(make_change(edit season)) } else { none })
}

// Returns false if the try isn't the season's next, as when another window has taken it.
pub fn take_try(attempt: Attempt) -> Bool {
  is_taken = change(season => season.take_try(attempt)) == true
  retry_best()
  is_taken
}

pub fn end_try(attempt: Attempt) {
  // A window that has been overtaken writes nothing, since the other may be saving just now.
  if has_taken(attempt) { change(season => season.end_try(attempt)) }
}

pub fn has_taken(attempt: Attempt) -> Bool { @season?.has_taken(attempt) == true }

pub fn add(game: Game) {
  change(season => season.add(game))
  retry_best()
  score = score_of(@season else return) else return
  @saved_best.change(it => keep_best(edit it, score))
}

// Returns false if the game's win still stands. The best is never lowered, so it's left alone. Nor
// is it retried, since that's done at the first move of the morning that now begins.
pub fn replay(game: Game) -> Bool { change(season => season.replay(game)) == true }

pub fn see_end() { change(season => season.see_end()) }

// A best that couldn't be saved is retried at both ends of a try: its first move and its result.
fn retry_best() {
  saving.retry_best(@saved_best, best_key, json.try_decode<Score?>, better_of)
}

// This window's best is the earlier, so it keeps a tie.
fn better_of(own: Score?, on_device: Score??) -> Score? {
  var better = own
  if on_device is some(some(score)) { keep_best(edit better, score) }
  better
}

pub fn drop_if_damaged() {
  @saved.read_again()
  if @is_damaged { _ = Storage.set(:local, season_key, none) }
}

pub view Unsaved() {
  // One line is all that a result has room for on the smallest phone.
  if @saved.has_failed and @saved_best.has_failed {
    <p class="alarm" role="alert">
      "Neither this season nor your best season is saved on this device."
    </p>
  } else if @saved.has_failed {
    <p class="alarm" role="alert">"This season isn’t saved on this device."</p>
  } else if @saved_best.has_failed {
    <p class="alarm" role="alert">"Your best season isn’t saved on this device."</p>
  }
}
