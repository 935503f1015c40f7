import browser
import icons { Icon }
import widgets/shortcuts
import widgets/tooltips
import ./controls
import ./draw/scene
import ./gauges { AdviceLine, Gauges }
import ./menus
import ./play
import ./shell_panel { ShellPanel }
import ./sound

type Command = pause | mute

const commands = [
  shortcuts.Command { id: Command.pause, label: "Pause", keys: "p" },
  shortcuts.Command { id: Command.pause, label: "Pause", keys: "escape" },
  shortcuts.Command { id: Command.mute, label: "Sound", keys: "m" },
]

var listener = shortcuts.Listener()

fn press_key(event: KeyEvent) {
  if play.phase != :playing { return }
  controls.press_key(event)
  if event.repeat { return }
  command = @listener.press(event, commands) else return
  match command {
    :pause => play.pause()
    :mute => sound.toggle()
  }
}

fn paint_scene(canvas: HTMLCanvasElement) {
  pen = canvas.get_context("2d") else return
  loop {
    scene.draw(pen, play.game, play.effects, play.ticks_since_end)
    _ = await Window.next_frame()
  }
}

view Page() {
  <main class="dark" on.keydown={press_key(event)} on.keyup={controls.release_key(event)}>
    <section class="stage">
      <canvas
        id="scene"
        role="img"
        aria-label="A beetle on a dune, with its rear raised {play.game.beetle.tilt}°"
        on.mount={await paint_scene(element)}
      ></canvas>
      if play.phase == :title { <menus.Title/> }
      if play.phase is :playing | :paused { <Overlay/> }
    </section>
    <ShellPanel/>
    if play.phase == :paused { <menus.Paused/> }
    if play.phase == :ended { <menus.Ending/> }
    <tooltips.Tooltips/>
  </main>
}

view Overlay() {
  <div class="overlay">
    <header>
      <Gauges/>
      <button
        class="icon"
        aria-label="Sound"
        aria-pressed={sound.is_on}
        data-tip="Sound"
        data-tip-keys="M"
        on.click={sound.toggle()}
      >
        <Icon name={if sound.is_on { icons.volume_2 } else { icons.volume_x }}/>
      </button>
      <button
        class="icon"
        aria-label="Pause"
        data-tip="Pause"
        data-tip-keys="P"
        on.click={play.pause()}
      >
        <Icon name={icons.pause}/>
      </button>
    </header>
    <AdviceLine/>
    <controls.Pads/>
  </div>
}
