// Short animations of what has just happened. Each is drawn from its age alone.
import browser
import ../rules/curves { ramp }
import ../rules/drop { Drop }
import ../rules/game { Event, Game }
import ../rules/ridge { Crest, crust_reach }
import ../rules/spot { mouth }
import ../rules/vector { Vector }
import ./bead
import ./color { Color }
import ./ground { crust_color, surface }
import ./pen { Pen, fill_circle, fill_polygon, glow, scatter, set_stroke, trace_oval }

const lifetime_ticks = 60
const water = Color(0xa8e4ff)

// `place` is where the beetle stood at the time, and `tick` varies one effect from the next.
data Effect { event: Event, place: Vector, tick: Int, age: Int = 0 }

fn Effect.progress(self) -> F64 { F64(@age) / F64(lifetime_ticks) }

// How far something that was thrown at the start of the effect has flown.
fn Effect.flight(self, velocity: Vector, gravity: F64) -> Vector {
  (velocity + Vector(0.0, gravity * @progress())) * @progress()
}

pub type Effects { recent: List<Effect> = [] }

pub fn Effects.new() -> Effects { Effects {} }

pub fn Effects.advance(edit self, game: Game, events: [Event]) {
  for edit effect in @recent { effect.age += 1 }
  @recent.retain(effect => effect.age < lifetime_ticks)
  for event in events {
    @recent.push(Effect { event, place: surface(game.ridge, game.beetle.x), tick: game.tick })
  }
}

pub fn Effects.draw_on_ridge(self, pen: Pen, game: Game) {
  for effect in @recent {
    pen.global_alpha = ramp(effect.progress(), 1.0, 0.5)
    match effect.event {
      :drank(_) => glow(
        pen,
        effect.place + Vector(42.0, -8.0),
        Vector(28.0, 28.0),
        water,
        0.7 * (1.0 - effect.progress()),
      )
      :spilled(drop) => draw_spray(pen, effect, drop)
      :crumbled(crest) => draw_rubble(pen, effect, crest, crust_color.at(game.dawn()))
      :stumbled => draw_dust(pen, effect, crust_color.at(game.dawn()))
    }
  }

  pen.global_alpha = 1
}

pub fn Effects.draw_on_shell(self, pen: Pen) {
  for effect in @recent {
    pen.global_alpha = ramp(effect.progress(), 1.0, 0.5)
    match effect.event {
      :drank(amount) => draw_gulp(pen, effect, amount)
      :spilled(drop) => {
        velocity = Vector(F64(drop.spot.across).sign() * 3600.0, -900.0)
        bead.draw(pen, drop, drop.spot.point() + effect.flight(velocity, 5000.0))
      }
      :crumbled(_) | :stumbled => continue
    }
  }

  pen.global_alpha = 1
}

fn draw_spray(pen: Pen, effect: Effect, drop: Drop) {
  velocity = Vector(
    -120.0 - 200.0 * scatter(drop.spot.along, 1),
    -60.0 - 160.0 * scatter(drop.spot.along, 2),
  )
  pen.fill_style = water.css()
  fill_circle(
    pen,
    effect.place + Vector(0.0, -90.0) + effect.flight(velocity, 320.0),
    drop.radius() / 70.0,
  )
}

fn draw_rubble(pen: Pen, effect: Effect, crest: Crest, color: Color) {
  for i in 0..26 {
    offset = 2.0 * scatter(i, 3) - 1.0
    start = Vector(crest.center + crust_reach * offset, effect.place.y + 30.0 * offset.abs())
    center = start + effect.flight(Vector(70.0 * offset, 40.0 - 150.0 * scatter(i, 4)), 300.0)
    corner = Vector(4.0 + 11.0 * scatter(i, 5), 0.0)
    pen.fill_style = color.toward(Color(0x532c38), 0.35 * scatter(i, 6)).css()
    fill_polygon(
      pen,
      [0.0, 1.3, 3.0, 4.4].map(
        angle => center + corner.rotated(angle + 7.0 * offset * effect.progress())
      ),
    )
  }
}

fn draw_dust(pen: Pen, effect: Effect, color: Color) {
  for i in 0..7 {
    drift = effect.flight(Vector(-150.0 * scatter(i, 7), -70.0 * scatter(i, 8)), 0.0)
    center = effect.place + Vector(24.0 * F64(i - 3), -6.0) + drift
    glow(pen, center, Vector(36.0, 26.0) * (1.0 + effect.progress()), color, 0.6)
  }
}

fn draw_gulp(pen: Pen, effect: Effect, amount: Int) {
  lips = Vector(0.0, F64(mouth) + 200.0)
  spread = effect.progress().sqrt()
  set_stroke(pen, water.css(1.0 - spread), 90.0)
  trace_oval(pen, lips, 200.0 + 900.0 * spread, 150.0 + 600.0 * spread)
  pen.stroke()

  side = if effect.tick % 2 == 0 { 1.0 } else { -1.0 }
  label = lips + Vector(side * (900.0 + 1900.0 * spread), 500.0 - 1900.0 * effect.progress())
  pen.font = "700 620px system-ui, sans-serif"
  pen.text_align = :center
  pen.fill_style = water.css()
  pen.fill_text("+{amount}", label.x, label.y)
}

test "an effect lasts for a second" {
  game = Game(:first_fog)
  var effects = Effects()
  effects.advance(game, [:stumbled])
  for _ in 0..59 { effects.advance(game, []) }
  expect effects.recent.size == 1
  effects.advance(game, [])
  expect effects.recent.is_empty()
}
