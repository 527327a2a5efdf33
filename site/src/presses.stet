// Every press of a mouse or a finger is heard here first, so that it does one thing, to what was
// there when it came down. Keys don't come this way. This is the life of a press:
//
// 1. It comes down, and notes what's under it. It's held back if it's the second half of a double
//    click or tap whose first half took a button away from that spot, or brought one there.
// 2. It's lifted, or else the browser cancels it. If it's a finger that wasn't alone, its button
//    acts now, since there may be no click.
// 3. Its click comes. That's dropped if the press was held back or has acted, or if the click is
//    for anything but what the press came down on.
// 4. For half a second after it's lifted, it can hold back another press, unless it was held back
//    itself. After that, the next press forgets it.
import browser

// How soon a second press comes, and how many pixels away, if it's part of a double click or tap.
const double_time = 500ms
const double_distance = 20.0

// A control is a button, or a dialog with the shade round it.
const control_selector = "button, dialog"

type Phase = down | lifted(at: MonotonicTime) | canceled

data Press {
  // Its position is read only when it's needed, since any test that reads one needs Chromium.
  start: browser.PointerEvent,
  phase: Phase = :down,
  // The control that it came down on, which is none for the town, and all that the page had then.
  control: Element?,
  page_controls: List<Element>,
  is_held_back: Bool,
  // Whether another pointer has been down at the same time.
  has_company: Bool,
  has_acted: Bool = false,
}

var presses: List<Press> = []

// The position in that list of the press that last came down or was lifted, until its click comes.
var current: Size? = none

pub fn listen() {
  window.on_pointerdown(event => come_down(event), capture: true)
  window.on_pointerup(event => lift(event), capture: true)
  window.on_pointercancel(event => cancel(event), capture: true)
  window.on_mousedown(event => drop_if_stray(event), capture: true)
  window.on_click(event => click(event), capture: true)
}

fn come_down(event: browser.PointerEvent) {
  now = Clock.monotonic()
  @presses.retain(press => press.phase == :down or press.has_just_counted(now))
  control = control_around(event.target_element)
  press = Press {
    start: event,
    control,
    page_controls: document.query_selector_all(control_selector),
    is_held_back: @presses.any(first => {
      first.has_just_counted(now) and first.holds_back(event, control)
    }),
    has_company: @presses.any(other => other.phase == :down),
  }

  // If this pointer seems to be down already, the page never heard it lifted.
  cancel(event)
  for edit other in @presses {
    if other.phase == :down { other.has_company = true }
  }

  @current = @presses.size
  @presses.push(press)
  stop_if_held_back(event)
}

fn lift(event: browser.PointerEvent) {
  @current = find_down(event)
  if @current is some(index) { @presses[index].phase = :lifted(Clock.monotonic()) }
  stop_if_held_back(event)
}

fn cancel(event: browser.PointerEvent) {
  if find_down(event) is some(index) { @presses[index].phase = :canceled }
}

fn click(event: browser.PointerEvent) {
  // A key's click has a count of 0.
  if event.detail == 0 { return }
  drop_if_stray(event)
  @current = none
}

// Whether the press that's being handled is a second half that should do nothing. The town still
// hears such a press, since it may turn into a drag, and so has to ask.
pub fn is_held_back() -> Bool { @current is some(index) and @presses[index].is_held_back }

// A browser may send no click for a finger that wasn't alone. So a button asks this at
// `on.pointerup`, and acts at once if it's true. Any click that follows is then dropped.
pub fn take_second_finger(event: PointerEvent) -> Bool {
  edit press = @presses[@current else return false]
  if not event.touch or not press.has_company { return false }
  press.has_acted =
    press.control is not none and press.control == control_at(event.client_x, event.client_y)
  press.has_acted
}

// No control hears a press that's held back.
fn stop_if_held_back(event: browser.PointerEvent) {
  press = @presses[@current else return]
  if press.is_held_back and press.control is not none { event.stop_propagation() }
}

// A browser aims a tap's mouse events after the finger has lifted, at whatever is there by then.
fn drop_if_stray(event: MouseEvent) {
  press = @presses[@current else return]
  is_spent = press.is_held_back or press.has_acted
  if control_around(event.target_element) == press.control and not is_spent { return }
  event.prevent_default()
  event.stop_propagation()
}

fn Press.has_just_counted(self, now: MonotonicTime) -> Bool {
  @phase is :lifted(at) and now - at < double_time and not @is_held_back
}

// Whether this press holds back a second one, which is coming down on `target`.
fn Press.holds_back(self, second: browser.PointerEvent, target: Element?) -> Bool {
  // A control that stays works every time, and so does the town.
  if target == @control { return false }
  (x, y) = (@start.client_x, @start.client_y)
  if (second.client_x - x).hypot(second.client_y - y) > double_distance { return false }

  // If neither of these is so, the second press is just across an edge that was there all along.
  has_first_spot_changed = control_at(x, y) != @control
  is_target_new = target is some(control) and not @page_controls.has(control)
  has_first_spot_changed or is_target_new
}

// The position in the list of the press that this event's pointer is making.
fn find_down(event: browser.PointerEvent) -> Size? {
  @presses.find_where(press => press.phase == :down and press.start.pointer_id == event.pointer_id)
}

fn control_at(x: F64, y: F64) -> Element? { control_around(document.element_from_point(x, y)) }

fn control_around(element: Element?) -> Element? { element?.closest(control_selector) }
