// What the player is told before a season's morning.
import ./rules/dry_morning { DryMorning }
import ./rules/season { Attempt, MorningNumber, SeasonNumber, morning_count }
import ./words { spare_tries }

pub view Outlook(attempt: Attempt) {
  <p class="outlook">
    "Morning {attempt.morning} of {morning_count} has a thirst of {attempt.thirst()}, with "
    "{attempt.reserve} in reserve. {spare_tries(attempt.spare_tries)} left."
  </p>
  <Forecasts season={attempt.season} morning={attempt.morning}/>
}

pub view Forecasts(season: SeasonNumber, morning: MorningNumber) {
  <dl class="forecasts">
    for number in morning..=min(morning + 1, morning_count) {
      <dt>"Morning {number}"</dt>
      <dd>{DryMorning(season, number).forecast()}</dd>
    }
  </dl>
}
