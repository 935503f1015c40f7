// What the player has to keep an eye on: the water, the way home, the sun and the advice.
import icons { Icon }
import ./play
import ./rules/advice { advise }
import ./rules/season { Attempt, morning_count }
import ./words { spare_tries }

pub view Gauges() {
  live drunk = play.game.shell.drunk
  live goal = play.game.goal()
  live stars = play.game.stars()

  <div class="gauges">
    <Gauge id="water" reading="{@drunk} / {@goal}" share={F64(@drunk) / F64(@goal)}>
      <Icon name={icons.droplet}/>
      if @stars > 0 {
        <Stars count={@stars}/>
      } else if play.game.is_quenched() {
        "Reserve"
      } else {
        "Water"
      }
    </Gauge>
    <Gauge
      id="burrow"
      reading="{play.game.centimeters_left()} cm"
      share={play.game.beetle.x / play.game.ridge.length()}
    >
      <Icon name={icons.house}/>
      "Burrow"
    </Gauge>
    <Gauge id="sunrise" reading="{play.game.seconds_left()} s" share={play.game.dawn()}>
      <Icon name={icons.sunrise}/>
      "Sunrise"
    </Gauge>
  </div>
}

view Gauge(reading: Str, share: F64, children: view(), ...div) {
  <div class="gauge" ...>
    <span class="name">children()</span>
    <strong>{reading}</strong>
    <div class="track"><div style.width="{(100.0 * min(share, 1.0)).round_to(1)}%"></div></div>
  </div>
}

pub view Standing(attempt: Attempt) {
  <p class="standing">
    <span>"Morning {attempt.morning} of {morning_count}"</span>
    <span>{spare_tries(attempt.spare_tries)}</span>
  </p>
}

pub view Stars(count: Int) {
  <span class="stars" role="img" aria-label="{count} of 3 stars">
    for star in 0..3 {
      <span class.won={star < count}><Icon name={icons.star}/></span>
    }
  </span>
}

pub view Messages() {
  live advice = advise(play.game)

  <div class="messages">
    <p class="advice" class.urgent={@advice.is_urgent} role="status">{@advice.text}</p>
    if play.is_waiting {
      <p class="waiting" role="status">"The sun is waiting for your first move."</p>
    }
  </div>
}
