// A button that can be tapped while another finger is down, when a browser sends no click.
import browser

// A fingertip that's lifted this many pixels outside a button is still on it.
const finger_radius = 12.0

pub view TapButton(on.press, children: view(), ...button) {
  fn listen(element: HTMLElement) {
    element.on_touchend(event => {
      // A lone finger's click would count the tap again.
      event.prevent_default()
      if event.changed_touches.any(touch => is_on(element, touch)) { on.press() }
    })
  }

  // Without `touch-action`, the browser may take two fingers for a pinch.
  <button style.touch-action="none" on.mount={listen(element)} on.click={on.press()} ...>
    children()
  </button>
}

fn is_on(element: HTMLElement, touch: Touch) -> Bool {
  box = element.get_bounding_client_rect()
  box.left - finger_radius <= touch.client_x <= box.right + finger_radius
    and box.top - finger_radius <= touch.client_y <= box.bottom + finger_radius
}
