// What the keys do, on every screen.
import browser
import widgets/shortcuts
import ./controls
import ./play
import ./sound

type Command = pause | mute

const commands = [
  shortcuts.Command { id: Command.pause, label: "Pause", keys: "p" },
  shortcuts.Command { id: Command.mute, label: "Sound", keys: "m" },
]

var listener = shortcuts.Listener()

// The page calls this, and so does GameDialog.
pub fn press(event: KeyEvent) {
  // A control can be held ready on any screen. Outside play, the arrows still scroll.
  if controls.press_key(event) and play.phase == :playing {
    event.prevent_default()
    play.stop_waiting_if_held()
  }

  if event.repeat { return }
  command = @listener.press(event, commands) else return
  match command {
    :pause => toggle_pause()
    :mute => sound.toggle()
  }
}

// Escape is caught on its way in, or a tooltip would take it, and a dialog would close on a repeat.
pub fn listen_for_escape() {
  window.on_keydown(event => catch_escape(event), capture: true)
}

fn catch_escape(event: KeyboardEvent) {
  is_modified = event.shift_key or event.ctrl_key or event.alt_key or event.meta_key
  if event.key != "Escape" or is_modified { return }

  // A dialog over the title closes by itself.
  if play.phase == :title and not event.repeat { return }
  event.prevent_default()
  if event.repeat { return }
  match play.phase {
    :ended => play.show_title()
    :asking => play.keep_win()
    else => toggle_pause()
  }
}

fn toggle_pause() {
  if play.phase == :paused { play.resume() } else { play.pause() }
}
