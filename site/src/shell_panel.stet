// The close-up, and the account of the water below it.
import browser
import notices { Notices }
import ./draw/close_up
import ./play
import ./rules/drop { smallest_to_roll }
import ./rules/shell { Shell }
import ./saved_season { Unsaved }

fn paint(canvas: HTMLCanvasElement) {
  pen = canvas.get_context("2d") else return
  loop {
    close_up.draw(pen, play.game, play.effects)
    _ = await Window.next_frame()
  }
}

pub view ShellPanel() {
  <aside>
    <div class="lens">
      <canvas
        id="close-up"
        role="img"
        aria-label="A close-up of the beads on the shell"
        on.mount={await paint(element)}
      ></canvas>
    </div>
    <div class="readings">
      <Slope degrees={play.game.shell.slope}/>
      <Account shell={play.game.shell}/>
      // The figures are all that a player can spare, so any notice goes over them.
      <div class="notices">
        if play.is_waiting and play.phase == :playing and play.game.attempt() is not none {
          <Unsaved/>
        }
        <Notices/>
        <Notices status/>
      </div>
    </div>
  </aside>
}

view Slope(degrees: Int) {
  <p class="slope">
    <strong>"Shell slope {degrees}°"</strong>
    <span>
      if smallest_to_roll(:bump, degrees) is some(amount) {
        "A bead of {amount} rolls off a bump"
      } else {
        "Nothing rolls to the mouth"
      }
    </span>
  </p>
}

table Fate   | label: Str {
  held       | "On the shell"
  drunk      | "Drunk"
  spilled    | "Spilled"
  evaporated | "Evaporated"
}

fn units(shell: Shell, fate: Fate) -> Int {
  match fate {
    :held => shell.held()
    :drunk => shell.drunk
    :spilled => shell.spilled
    :evaporated => shell.evaporated
  }
}

pub view Account(shell: Shell) {
  <div class="account">
    <dl class="figures caught"><div><dt>"Units caught"</dt><dd>"{shell.caught}"</dd></div></dl>
    <div class="shares">
      for fate in Fate.all {
        <span class="fate-{fate.name}" style.flex-grow="{units(shell, fate)}"></span>
      }
    </div>
    <dl class="figures fates">
      for fate in Fate.all {
        <div class="fate-{fate.name}"><dt>{fate.label}</dt><dd>"{units(shell, fate)}"</dd></div>
      }
    </dl>
  </div>
}
