// The view of the ridge, from back to front.
import browser
import ../rules/game { Game }
import ./air
import ./camera { Camera }
import ./figure
import ./ground
import ./pen { Pen, fit_to_screen }
import ./sky

pub fn draw(pen: Pen, game: Game) {
  camera = Camera(fit_to_screen(pen), game.beetle.x)
  pen.scale(camera.scale, camera.scale)
  pen.translate(-camera.left, -camera.top)
  sky.draw(pen, camera, game.dawn())
  air.draw_behind(pen, camera, game)
  ground.draw(pen, camera, game)
  figure.draw(pen, game)
  air.draw_in_front(pen, camera, game)
}
