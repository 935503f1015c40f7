import browser
import ./draw/scene
import ./play
import ./shell_panel { ShellPanel }

fn paint_scene(canvas: HTMLCanvasElement) {
  pen = canvas.get_context("2d") else return
  loop {
    scene.draw(pen, play.game)
    _ = await Window.next_frame()
  }
}

view Page() {
  <main>
    <section class="stage">
      <canvas
        id="scene"
        role="img"
        aria-label="A beetle on a dune"
        on.mount={await paint_scene(element)}
      ></canvas>
    </section>
    <ShellPanel/>
  </main>
}
