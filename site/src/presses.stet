// Every press of a mouse or a finger is heard here first, so that it does one thing, to what was
// there when it came down. Keys don't come this way.
import browser

// `control` is the button or the dialog that it came down on. It's none for the town.
data Press { control: Element? }

// The press that last came down, until its click has come.
var latest: Press? = none

pub fn listen() {
  window.on_pointerdown(event => come_down(event), capture: true)
  window.on_mousedown(event => drop_if_stray(event), capture: true)
  window.on_click(event => click(event), capture: true)
}

fn control_around(element: Element?) -> Element? { element?.closest("button, dialog") }

fn come_down(event: browser.PointerEvent) {
  @latest = Press { control: control_around(event.target_element) }
}

fn click(event: browser.PointerEvent) {
  // A key's click has a count of 0.
  if event.detail == 0 { return }
  drop_if_stray(event)
  @latest = none
}

// A browser aims a tap's mouse events after the finger has lifted, at whatever is there by then.
fn drop_if_stray(event: MouseEvent) {
  press = @latest else return
  if control_around(event.target_element) == press.control { return }
  event.prevent_default()
  event.stop_propagation()
}
