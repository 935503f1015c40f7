// What the keys do. A keydown never leaves a dialog, so each dialog sends its own here too.
import widgets/shortcuts
import ./controls
import ./play
import ./sound

type Command = pause | escape | mute

const commands = [
  shortcuts.Command { id: Command.pause, label: "Pause", keys: "p" },
  shortcuts.Command { id: Command.escape, label: "Pause or close", keys: "escape" },
  shortcuts.Command { id: Command.mute, label: "Sound", keys: "m" },
]

var listener = shortcuts.Listener()

pub fn press(event: KeyEvent) {
  // A control can be held ready on any screen. Outside play, the arrows still scroll.
  if controls.press_key(event) and play.phase == :playing { event.prevent_default() }

  // The listener has to see a repeat too, or the browser would close a dialog on Escape's.
  command = @listener.press(event, commands) else return
  if event.repeat { return }
  match command {
    :escape if play.phase == :ended => play.show_title(play.game.morning)
    :pause | :escape => if play.phase == :paused { play.resume() } else { play.pause() }
    :mute => sound.toggle()
  }
}
