// The game that's on the screen, and the loop that runs it.
import ./controls
import ./draw/effects { Effects }
import ./rules/advice { follow_advice }
import ./rules/game { Event, Game, Outcome, Outing }
import ./rules/morning { Morning, ticks_per_second }
import ./rules/season { Attempt }
import ./saved_records
import ./saved_season
import ./sound

const tick_ms = 1000.0 / F64(ticks_per_second)

// After a longer gap between frames the game slows down, so that it doesn't leap ahead unseen.
const longest_frame_ms = 250.0

const closing_ticks = 90

// Behind the title, a beetle plays the chosen morning by itself. When a morning is over, its
// closing scene plays out before the result is shown. In a season, that can lead to asking whether
// to play a won morning again.
pub type Phase = title | playing | paused | closing | ended | asking

pub var phase = Phase.title

// The one of the five mornings that was last chosen.
pub var morning = Morning.first_fog
pub var game = Game(:first_fog)
pub var effects = Effects()
pub var ticks_since_end = 0

// The player's morning stands still until their first move, so that they can read the screen.
pub var is_waiting = false

// The season's try that this window took, until it's over. Another window's isn't this one's to
// end.
var own_try: Attempt? = none

// Whether the last game was stopped because its season had changed in another window.
pub var was_overtaken = false

pub fn show_title() { choose(@morning) }

// Shows the title with this morning chosen.
pub fn choose(morning: Morning) { begin(:single(morning), :title) }

pub fn start(morning: Morning) { begin(:single(morning), :playing) }

// If the season is over, this goes to the title.
pub fn start_season_morning() {
  attempt = saved_season.next_attempt else return show_title()
  begin(:in_season(attempt), :playing)
}

pub fn start_over() {
  if @game.outing is :single(_) { start(@morning) } else { start_season_morning() }
}

pub fn can_replay() -> Bool { saved_season.season?.can_replay(@game) == true }

pub fn ask_to_replay() { enter(:asking) }

pub fn keep_win() { enter(:ended) }

pub fn replay() {
  if saved_season.replay(copy @game) { start_season_morning() }
}

fn begin(outing: Outing, first_phase: Phase) {
  end_own_try()
  if first_phase == :playing {
    sound.wake()
    @was_overtaken = false
  }

  if outing is :single(morning) { @morning = morning }
  @game = Game.of(outing)
  @effects = Effects()
  @ticks_since_end = 0
  @is_waiting = first_phase == :playing
  enter(first_phase)
}

// This is called at each press, since a quick tap can be over before the next frame.
pub fn stop_waiting_if_held() {
  if not (@is_waiting and @phase == :playing and controls.is_any_held) { return }
  @is_waiting = false
  attempt = @game.attempt() else return
  if saved_season.take_try(attempt) { @own_try = attempt }
}

fn end_own_try() {
  if @own_try.take() is some(attempt) { saved_season.end_try(attempt) }
}

pub fn pause() {
  if @phase == :playing { enter(:paused) }
}

pub fn resume() {
  if @phase == :paused { enter(:playing) }
}

fn enter(next: Phase) {
  // A pad that's gone or behind a dialog doesn't hear its pointer being lifted.
  controls.release_pads()
  sound.blow(0.0)
  @phase = next
  stop_waiting_if_held()
}

task pause_when_away {
  loop {
    await Window.wait_for(["blur", "visibilitychange"])

    // A key that's let go in another window is never reported.
    controls.release_all()
    pause()
  }
}

// Nobody is left playing a morning that can no longer count, or being asked about one.
task leave_when_overtaken {
  run while @phase is :playing | :paused | :asking and is_overtaken()

  @was_overtaken = true
  show_title()
}

fn is_overtaken() -> Bool {
  attempt = @game.attempt() else return false
  if @phase == :asking { return not can_replay() }
  if @is_waiting { return saved_season.next_attempt != attempt }
  not saved_season.has_taken(attempt)
}

task keep_time {
  run while @phase is :title | :playing | :closing and not @is_waiting
  restart on @phase

  var last_frame = await Window.next_frame(), owed_ms = 0.0
  loop {
    now = await Window.next_frame()
    owed_ms += min(now - last_frame, longest_frame_ms)
    last_frame = now

    // Rounding to the nearest tick keeps a 60 Hz screen at one a frame, despite its jitter.
    while owed_ms > tick_ms / 2.0 {
      owed_ms -= tick_ms
      tick()
    }
  }
}

fn tick() {
  events = @game.advance(if @phase == :title { follow_advice(@game) } else { controls.input })
  @effects.advance(@game, events)
  if @phase == :playing { make_sounds(events) }
  outcome = @game.outcome() else return
  if @phase == :playing { finish(outcome) }
  time_closing_scene()
}

fn make_sounds(events: [Event]) {
  for event in events { sound.announce(event) }

  // A gust is heard half a second before it's felt. Ten updates a second are smooth enough.
  if @game.tick % 6 == 0 {
    sound.blow(F64(@game.wind_ahead(ticks_per_second / 2)) / 100.0)
  }
}

// The result is saved at once, so that a reload during the closing scene doesn't lose it.
fn finish(outcome: Outcome) {
  match @game.outing {
    :single(_) => saved_records.add(copy @game)
    :in_season(_) => saved_season.add(copy @game)
  }

  end_own_try()
  sound.play_ending(outcome)
  enter(:closing)
}

fn time_closing_scene() {
  @ticks_since_end += 1
  if @ticks_since_end < closing_ticks { return }
  if @phase == :title { show_title() } else { enter(:ended) }
}
