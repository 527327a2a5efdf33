// Every press of a mouse or a finger is heard here first, so that it does one thing, to what was
// there when it came down. Keys don't come this way.
import browser

// How soon a second press comes, and how many pixels away, if it's part of a double click or tap.
const double_time = 500ms
const double_distance = 20.0

data Press {
  // Its position is read only when it's needed, since any test that reads one needs Chromium.
  start: browser.PointerEvent,
  // The button or the dialog that it came down on, which is none for the town.
  control: Element?,
  // All the buttons that the page had then.
  buttons: List<Element>,
  is_held_back: Bool,
  // Whether another pointer has been down at the same time.
  has_company: Bool,
  has_acted: Bool = false,
}

// By pointer.
var down = Map<Int, Press>()

// The press that last came down or was lifted, until its click has come.
var latest: Press? = none

// The presses that have counted in the last half second, and when each was lifted.
var recent: List<(Press, MonotonicTime)> = []

pub fn listen() {
  window.on_pointerdown(event => come_down(event), capture: true)
  window.on_pointerup(event => lift(event), capture: true)
  window.on_pointercancel(event => _ = @down.swap_remove(event.pointer_id), capture: true)
  window.on_mousedown(event => drop_if_stray(event), capture: true)
  window.on_click(event => click(event), capture: true)
}

// Whether the press that's being handled is a second half that should do nothing. The town still
// hears such a press, since it may turn into a drag, and so has to ask.
pub fn is_held_back() -> Bool { @latest is some(press) and press.is_held_back }

// A browser may send no click for a finger that wasn't alone. So a button asks this at
// `on.pointerup`, and acts at once if it's true. Any click that follows is then dropped.
pub fn take_second_finger(event: PointerEvent) -> Bool {
  if edit @latest is some(press) and event.touch and press.has_company {
    press.has_acted =
      press.control is not none and press.control == control_at(event.client_x, event.client_y)
    return press.has_acted
  }

  false
}

fn control_at(x: F64, y: F64) -> Element? { control_around(document.element_from_point(x, y)) }

fn control_around(element: Element?) -> Element? { element?.closest("button, dialog") }

fn come_down(event: browser.PointerEvent) {
  now = Clock.monotonic()
  @recent.retain(((_, lifted_at)) => now - lifted_at < double_time)
  control = control_around(event.target_element)
  for _, edit other in @down { other.has_company = true }
  press = Press {
    start: event,
    control,
    buttons: document.query_selector_all("button, dialog"),
    is_held_back: @recent.any(((first, _)) => first.holds_back(event, control)),
    has_company: not @down.is_empty(),
  }

  @down[event.pointer_id] = copy press
  hear(event, press)
}

// Whether this press has taken a button away from the spot of a second one, or brought one there.
fn Press.holds_back(self, second: browser.PointerEvent, control: Element?) -> Bool {
  if control == @control { return false }
  (x, y) = (@start.client_x, @start.client_y)
  if (second.client_x - x).hypot(second.client_y - y) > double_distance { return false }

  // A press just across the edge of a button that stays is a press of its own.
  control_at(x, y) != @control or (control is some(found) and not @buttons.has(found))
}

fn lift(event: browser.PointerEvent) {
  @latest = none
  press = @down.swap_remove(event.pointer_id) else return
  if not press.is_held_back { @recent.push((copy press, Clock.monotonic())) }
  hear(event, press)
}

fn hear(event: browser.PointerEvent, press: Press) {
  @latest = press
  if press.is_held_back and press.control is not none { event.stop_propagation() }
}

fn click(event: browser.PointerEvent) {
  // A key's click has a count of 0.
  if event.detail == 0 { return }
  drop_if_stray(event)
  @latest = none
}

// A browser aims a tap's mouse events after the finger has lifted, at whatever is there by then.
fn drop_if_stray(event: MouseEvent) {
  press = @latest else return
  is_spent = press.is_held_back or press.has_acted
  if control_around(event.target_element) == press.control and not is_spent { return }
  event.prevent_default()
  event.stop_propagation()
}
