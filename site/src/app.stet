import browser
import icons { Icon }
import widgets/dialog
import widgets/tooltips
import ./controls
import ./draw/scene
import ./gauges { Gauges, Messages, Standing }
import ./keys
import ./menus
import ./play
import ./results
import ./season_menus
import ./season_results
import ./shell_panel { ShellPanel }
import ./sound
import ./tap_button { TapButton }

fn paint_scene(canvas: HTMLCanvasElement) {
  pen = canvas.get_context("2d") else return
  loop {
    scene.draw(pen, play.game, play.effects, play.ticks_since_end)
    _ = await Window.next_frame()
  }
}

view Page() {
  <main
    class="dark"
    on.mount={keys.listen_for_escape()}
    on.keydown={keys.press(event)}
    on.keyup={controls.release_key(event)}
  >
    <section class="stage">
      <canvas
        id="scene"
        role="img"
        aria-label="A beetle on a dune, with its rear raised {play.game.beetle.tilt}°"
        on.mount={await paint_scene(element)}
      ></canvas>
      if play.phase is :playing | :paused { <Overlay/> }
    </section>
    if play.phase == :title {
      <menus.Title/>
      <season_menus.Dialogs/>
    }
    <ShellPanel/>
    if play.phase == :paused { <menus.Paused/> }
    if play.phase == :ended {
      if play.game.attempt() is some(attempt) {
        <season_results.MorningResult attempt={attempt}/>
      } else {
        <results.Ending/>
      }
    }
    if play.phase == :asking and play.game.attempt() is some(attempt) {
      <season_results.ReplayQuestion attempt={attempt}/>
    }
    <dialog.ConfirmDialog/>
    <tooltips.Tooltips/>
  </main>
}

view Overlay() {
  <div class="overlay">
    <header>
      <Gauges/>
      <TapButton
        class="icon"
        aria-label="Sound"
        aria-pressed={sound.is_on}
        data-tip="Sound"
        data-tip-keys="M"
        on.press={sound.toggle()}
      >
        <Icon name={if sound.is_on { icons.volume_2 } else { icons.volume_x }}/>
      </TapButton>
      <TapButton
        class="icon"
        aria-label="Pause"
        data-tip="Pause"
        data-tip-keys="P"
        on.press={play.pause()}
      >
        <Icon name={icons.pause}/>
      </TapButton>
      if play.game.attempt() is some(attempt) { <Standing attempt={attempt}/> }
    </header>
    <Messages/>
    <controls.Pads on.press={play.stop_waiting_if_held()}/>
  </div>
}
