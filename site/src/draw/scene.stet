// The view of the ridge, from back to front.
import browser
import math { pi }
import ../rules/beetle { Input }
import ../rules/curves { ramp }
import ../rules/game { Game }
import ../rules/vector { Vector }
import ./air
import ./camera { Camera }
import ./color { Color }
import ./effects { Effects }
import ./figure
import ./ground
import ./pen { Pen, fit_to_screen, set_stroke }
import ./sky

// `ticks_since_end` is 0 until the morning is over.
pub fn draw(pen: Pen, game: Game, effects: Effects, ticks_since_end: Int) {
  camera = Camera(fit_to_screen(pen), game.beetle.x)
  pen.scale(camera.scale, camera.scale)
  pen.translate(-camera.left, -camera.top)
  sky.draw(pen, camera, game.dawn())
  air.draw_behind(pen, camera, game)
  ground.draw(pen, camera, game)
  if game.outcome() == :home {
    draw_homecoming(pen, game, ticks_since_end)
  } else {
    figure.draw(pen, game, game.beetle)
  }

  effects.draw_on_ridge(pen, game)
  air.draw_in_front(pen, camera, game)
  if game.outcome() is none { draw_wobble(pen, game) }
  if game.outcome() == :sunstruck {
    sky.draw_glare(pen, camera, ramp(F64(ticks_since_end), 0.0, 70.0))
  }
}

// The game has stopped, so a copy of the beetle walks on into the dark of the burrow.
fn draw_homecoming(pen: Pen, game: Game, ticks: Int) {
  var walker = copy game.beetle
  for _ in 0..ticks {
    walker.advance(Input { walk: :forward, lift: :lower }, game.ridge.length() + 300.0)
  }

  pen.save()
  ground.clip_to_doorway(pen, game.ridge)
  pen.global_alpha = ramp(F64(ticks), 85.0, 50.0)
  figure.draw(pen, game, walker)
  pen.restore()
}

// An arc over the beetle fills as it loses its footing.
fn draw_wobble(pen: Pen, game: Game) {
  wobble = game.beetle.unsteadiness()
  if wobble == 0.0 { return }
  center = ground.surface(game.ridge, game.beetle.x) - Vector(0.0, 60.0)
  opacity = ramp(wobble, 0.0, 0.04)
  set_stroke(pen, Color(0x15132a).css(0.6 * opacity), 14.0)
  stroke_arc(pen, center, 1.0)
  set_stroke(pen, Color(0xffcf70).toward(Color(0xff5a45), wobble).css(opacity), 8.0)
  stroke_arc(pen, center, wobble)
}

fn stroke_arc(pen: Pen, center: Vector, share: F64) {
  pen.begin_path()
  pen.arc(center.x, center.y, 120, -0.68 * pi, (-0.68 + 0.36 * share) * pi)
  pen.stroke()
}
