// The four controls, which are held by a key or by a pointer on a pad.
import icons { Icon }
import ./rules/beetle { Input, Lift, Walk }

table Control | label: Str {
  back        | "Walk back"
  forward     | "Walk on"
  lower       | "Lower rear"
  raise       | "Raise rear"
}

// These are the keys' positions, so that the letters make the same shape on any layout.
table control_for(code: Str) -> Control? {
  "ArrowLeft" or "KeyA"  => :back
  "ArrowRight" or "KeyD" => :forward
  "ArrowDown" or "KeyS"  => :lower
  "ArrowUp" or "KeyW"    => :raise
  else                   => none
}

type Holder = keyboard(code: Text) | pointer(id: Int)

// A control stays held until the last key or finger on it lets go.
var held = Map<Holder, Control>()

pub live input = Input {
  walk: walk(is_held(:back), is_held(:forward)),
  lift: lift(is_held(:lower), is_held(:raise)),
}

pub live is_any_held = not @held.is_empty()

fn is_held(control: Control) -> Bool { @held.any((_, other) => other == control) }

table walk(back: Bool, forward: Bool) -> Walk {
  true  | false => :back
  false | true  => :forward
  _     | _     => :stay
}

// Ducking wins, since a startled player may not have let go of the other key.
table lift(lower: Bool, raise: Bool) -> Lift {
  true  | _     => :lower
  false | true  => :raise
  false | false => :hold
}

// Returns false if the key isn't a control's.
pub fn press_key(event: KeyEvent) -> Bool {
  if event.ctrl or event.meta or event.alt { return false }
  control = control_for(event.code) else return false
  @held[:keyboard(event.code)] = control
  true
}

pub fn release_key(event: KeyEvent) { release(:keyboard(event.code)) }

fn release(holder: Holder) { _ = @held.swap_remove(holder) }

pub fn release_pads() { @held.retain((holder, _) => holder is :keyboard(_)) }

pub fn release_all() { @held = Map() }

// `on.press` comes after the pad has been noted as held.
pub view Pads(on.press) {
  <div class="pads" on.pointerdown={on.press()} on.contextmenu.prevent={}>
    <Pad control={:back}><Icon name={icons.arrow_left}/></Pad>
    <Pad control={:forward}><Icon name={icons.arrow_right}/></Pad>
    <span></span>
    <Pad control={:lower}><Icon name={icons.arrow_down}/></Pad>
    <Pad control={:raise}><Icon name={icons.arrow_up}/></Pad>
  </div>
}

// The empty `on.pointermove` makes a pad hear a pointer that's lifted after sliding off it.
view Pad(control: Control, children: view()) {
  <button
    tabindex="-1"
    class.held={is_held(control)}
    on.pointerdown={if event.button == 0 { @held[:pointer(event.id)] = control }}
    on.pointermove={}
    on.pointerup={release(:pointer(event.id))}
    on.pointercancel={release(:pointer(event.id))}
  >
    children()
    {control.label}
  </button>
}
