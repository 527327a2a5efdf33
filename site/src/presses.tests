// What one click or tap does, where buttons come and go under it.
import test_tabs { BoundingBox, BrowserTab, css, wait }
import ./commands
import ./rules/oddity { Oddity }
import ./testing/driver { open_window, press_keys, take_me_to }
import ./testing/readings { is_on, journey, report, tally }

with test_tabs

type Pointer = mouse | finger

// Presses whatever is at a point of the window.
fn press_at(tab: BrowserTab, pointer: Pointer, x: F64, y: F64) {
  front = css(["main", "dialog", "dialog:not(.book)"][tab.count(css("dialog"))])
  box = tab.bounding_box(front)
  match pointer {
    :mouse => {
      tab.point_at(front, x - box.x, y - box.y)
      tab.pointer_down()
      tab.pointer_up()
    }
    :finger => {
      tab.finger_down(front, x - box.x, y - box.y)
      tab.finger_up()
    }
  }
}

fn hold_down(tab: BrowserTab, pointer: Pointer, label: Str) {
  if pointer == :finger { return tab.finger_down(label, 20.0, 20.0) }
  tab.hover(label)
  tab.pointer_down()
}

fn let_go(tab: BrowserTab, pointer: Pointer) {
  if pointer == :finger { tab.finger_up() } else { tab.pointer_up() }
}

test "a tap on the house overhead sets her off, and it takes another to skip" {
  tab = open_window(390, 800)
  press_at(tab, :finger, 310.0, 120.0)
  expect journey(tab) == ["To 16 Orchard Row · 172 m"] and tally(tab) == ["0/14"]
  wait(1s)
  tab.tap("Skip")
  expect tab.texts(css(".doorstep small")) == ["16 Orchard Row"]
  expect tab.is_visible("New in your guidebook: The House Overhead")
}

test "a tap where Stop is about to be sets her off" {
  (width, height, x, y, trip) = each(
    (390, 800, 362.0, 120.0, "To Orchard Row · 153 m"),
    (667, 375, 160.0, 130.0, "To The Figure-Eight Swings · 80 m"),
  )
  tab = open_window(width, height)
  press_at(tab, :finger, x, y)
  expect journey(tab) == [trip]
}

test "a tap where a pinned house's buttons are about to be leaves it pinned" {
  tab = open_window(667, 375)
  press_keys(tab, "h escape u")
  wait(2s)
  press_at(tab, :finger, 160.0, 183.0)
  expect tab.has_text(css(".journey p"), "To Slantwise Falls")
  expect tab.is_visible("On to 20 Fountain Street")
}

fn middle(box: BoundingBox) -> (F64, F64) { (box.x + box.width / 2.0, box.y + box.height / 2.0) }

test "wherever a button is about to be, a tap does just what a click does" {
  set_time_limit(3m)
  (width, height) = each((390, 800), (667, 375), (1024, 768))
  by_mouse = open_window(width, height, browser: "mouse")
  by_finger = open_window(width, height, browser: "finger")
  for keys in ["r", "h r"] {
    press_keys(by_mouse, keys)
    for (x, y) in by_mouse.bounding_boxes(css(".notices button")).map(middle) {
      for tab in [by_mouse, by_finger] { press_keys(tab, "{keys} escape") }

      press_at(by_mouse, :mouse, x, y)
      press_at(by_finger, :finger, x, y)
      expect by_finger.screen() == by_mouse.screen()
      expect by_finger.count(css("button:focus")) == by_mouse.count(css("button:focus"))
    }

    wait(500ms)
  }
}

test "a press does nothing to a button that comes while it's down" {
  pointer = each(Pointer.all)
  tab = open_window(390, 800)
  press_keys(tab, "r s down")
  wait(250ms)
  tab.press("up")
  hold_down(tab, pointer, "Stop")
  wait(250ms)
  expect tab.is_visible("Come down the far side")
  let_go(tab, pointer)
  expect journey(tab).is_empty()
}

fn press_twice(tab: BrowserTab, pointer: Pointer, x: F64, y: F64) {
  press_at(tab, pointer, x, y)
  wait(120ms)
  press_at(tab, pointer, x, y)
}

// Where a control is, once it has been scrolled into view.
fn middle_of(tab: BrowserTab, label: Str) -> (F64, F64) {
  tab.hover(label)
  middle(tab.bounding_box(label))
}

// She walks on between the two, so the distance is read after the first.
fn expect_trip_after_two_presses(tab: BrowserTab, pointer: Pointer, x: F64, y: F64, trip: Str) {
  press_at(tab, pointer, x, y)
  expect journey(tab).join("") == trip
  wait(120ms)
  before = journey(tab)
  press_at(tab, pointer, x, y)
  expect journey(tab) == before
}

test "a double click in the guidebook does only what its button says" {
  (label, trip) = each(
    ("Take me there: The Paper Moon", "To The Paper Moon · 270 m"),
    ("Take me there: The Same Door", "0 of 12 blocks · 360 m"),
    ("Close", ""),
  )
  tab = open_window(1280, 800)
  tab.press("g")
  (x, y) = middle_of(tab, label)
  expect_trip_after_two_presses(tab, :mouse, x, y, trip)
  expect tab.count(css("dialog")) == 0
}

test "after a double press on Skip or Stop she rests, and a second later the town is there again" {
  set_time_limit(3m)
  (width, height) = each((1280, 800), (390, 800), (667, 375))
  (label, pointer) = (each("Skip", "Stop"), each(Pointer.all))
  tab = open_window(width, height)
  take_me_to(tab, :moon)
  wait(1s)
  (x, y) = middle_of(tab, label)
  press_twice(tab, pointer, x, y)
  expect journey(tab).is_empty()
  wait(1s)
  if label == "Skip" {
    expect tab.stored(:local, "guidebook") == `{"entries":["moon"]}`
    expect tab.texts(css(".street, .block")) == ["Lantern Walk", "Joiners’ Block"]
  } else {
    expect tab.texts(css(".doorstep small")) == ["1 Fountain Street"] and tally(tab) == ["0/14"]
  }

  press_at(tab, pointer, x, y)
  expect journey(tab).size == 1
}

test "a double press on the house overhead leaves her on her way" {
  tab = open_window(390, 800)
  expect_trip_after_two_presses(tab, each(Pointer.all), 310.0, 120.0, "To 16 Orchard Row · 172 m")
  expect tally(tab) == ["0/14"]
}

// A hand is never quite still, so the second press is a few pixels off.
fn expect_one_press_of_two(tab: BrowserTab, pointer: Pointer, x: F64, y: F64) {
  before = tab.screen()
  press_at(tab, pointer, x, y)
  wait(250ms)
  after = tab.screen()
  press_at(tab, pointer, x + 3.0, y - 2.0)
  expect after != before and tab.screen() == after
}

test "whichever button a press takes away, a second press there does nothing" {
  set_time_limit(3m)
  (width, height, pointer) = each((1280, 800, Pointer.mouse), (390, 800, Pointer.finger))
  (keys, selector) = each(
    ("h", ".notices button"),
    ("h r", ".notices button"),
    ("h escape", ".notices button"),
    ("r s", ".offer button, .toast button"),
    ("", ".corner button:not([aria-pressed])"),
    ("?", "dialog button"),
  )
  tab = open_window(width, height)
  press_keys(tab, keys)
  for (x, y) in tab.bounding_boxes(css(selector)).map(middle) {
    tab.store(:local, "guidebook", none)
    tab.reload()
    press_keys(tab, keys)
    expect_one_press_of_two(tab, pointer, x, y)
  }
}

test "a second press does nothing after any button in the guidebook, or in its question" {
  set_time_limit(3m)
  pointer = each(Pointer.all)
  tab = open_window(390, 800)
  for oddity in Oddity.all {
    press_keys(tab, "s escape g")
    (x, y) = middle_of(tab, css("button[aria-label$='{oddity.title}']"))
    expect_one_press_of_two(tab, pointer, x, y)
    wait(if oddity == :faithful_apple { 2s } else { 250ms })
  }

  tab.press("g")
  for label in ["Start a fresh guidebook", "Cancel", "Start a fresh guidebook", "Start fresh"] {
    (x, y) = middle_of(tab, label)
    expect_one_press_of_two(tab, pointer, x, y)
    wait(250ms)
  }
}

// A press on the town brings Skip and Stop, and one outside a dialog uncovers the toolbar.
test "whichever button a press brings to its spot, a second press there does nothing" {
  set_time_limit(3m)
  pointer = each(Pointer.all)
  (keys, selector) = each(("escape", ".journey button"), ("?", ".arrows button"))
  tab = open_window(1024, 900)
  tab.press("r")
  for (x, y) in tab.bounding_boxes(css(selector)).map(middle) {
    press_keys(tab, "r {keys}")
    expect_one_press_of_two(tab, pointer, x, y)
    wait(250ms)
  }
}

test "a second press is held back even if only it, and not the first, is on the new button" {
  tab = open_window(390, 800)
  tab.press("r")
  skip = tab.bounding_box("Skip")
  tab.press("escape")
  press_at(tab, :mouse, middle(skip).0, skip.y + skip.height + 3.0)
  press_at(tab, :mouse, middle(skip).0, skip.y + skip.height - 3.0)
  expect journey(tab).size == 1
}

// A toss flies for 2.3 s.
test "a button that stays works every time" {
  pointer = each(Pointer.all)
  tab = open_window(390, 800)
  (x, y) = middle_of(tab, "Toss an apple")
  for _ in 0..2 {
    press_at(tab, pointer, x, y)
    wait(250ms)
  }

  wait(2s)
  expect tab.is_visible("Your apple is in the air.")
  (switch_x, switch_y) = middle_of(tab, "View from outside")
  for is_outside in [true, false, true] {
    press_at(tab, pointer, switch_x, switch_y)
    expect is_on(tab, "View from outside") == is_outside
  }
}

test "a press on one button doesn't hold back its neighbor, a few pixels away" {
  tab = open_window(390, 800)
  ride = tab.bounding_box("Ride a spoke")
  press_at(tab, :mouse, ride.x + ride.width - 3.0, middle(ride).1)
  press_at(tab, :mouse, ride.x + ride.width + 5.0, middle(ride).1)
  expect journey(tab) == ["To the hub · 116 m"] and is_on(tab, "Look up")
}

test "only a click at that spot is held back, for half a second from the one that counted" {
  next = each("sooner", "later", "elsewhere", "key", "enter", "drag")
  tab = open_window(390, 800)
  tab.press("r")
  (x, y) = middle_of(tab, "Stop")
  press_twice(tab, :mouse, x, y)
  wait(if next == "later" { 390ms } else { 360ms })
  match next {
    "sooner" | "later" => press_at(tab, :mouse, x, y)
    "elsewhere" => press_at(tab, :mouse, x, y + 40.0)
    "key" => tab.press("r")
    "enter" => tab.press_in("Ride a spoke", "enter")
    else => {
      tab.pointer_down()
      tab.point_at(css("canvas"), x - 100.0, y)
      tab.pointer_up()
    }
  }

  expect journey(tab).is_empty() == (next is "sooner" | "drag")
  expect tab.is_visible("Your apple is in the air.") == (next == "drag")
}

test "a click that's held back doesn't call off an aim" {
  tab = open_window(390, 800)
  for key in ["h", "shift+up"] { tab.press(key) }
  (x, y) = middle_of(tab, "Skip")
  press_twice(tab, :mouse, x, y)
  tab.press("a")
  expect tab.is_visible("Your apple is in the air.")
}

fn tap_with_second_finger(tab: BrowserTab, label: Str) {
  tab.finger_down(label, 15.0, 15.0, finger: 2)
  tab.finger_up(finger: 2)
}

test "with one finger on a walk button, another makes a running jump, drops an apple or switches" {
  (label, words) = each(
    ("Jump", "You flew for 1.2 s and landed 13.3 m with the spin from where you jumped."),
    (
      "Drop an apple",
      "Your apple flew for 0.4 s and landed 3.0 m with the spin from where you let go.",
    ),
    ("View from outside", ""),
  )
  tab = open_window(390, 800)
  tab.finger_down("Walk with the spin", 20.0, 20.0)
  wait(1s)
  tap_with_second_finger(tab, label)
  wait(1500ms)
  expect report(tab).join("") == words
  expect is_on(tab, "View from outside") == (words == "")
  expect tab.texts(css(".weight")) == ["178% of your weight"]
  tab.finger_up()
  expect tab.texts(css(".weight")) == ["100% of your weight"]
}

// A browser sends a click for a lone finger, so with a mouse on the walk button a tap could count
// twice.
test "while a walk button is held, a tap on any button does what a click does with that key held" {
  set_time_limit(5m)
  (holder, key, walk) = each(
    (Pointer.finger, "right", "Walk with the spin"),
    (Pointer.mouse, "left", "Walk against the spin"),
  )
  by_key = open_window(390, 800, browser: "key")
  by_finger = open_window(390, 800, browser: "finger")
  labels =
    commands.Command.all.map(command => command.label).filter(label => by_key.is_visible(label))
  expect labels.size == 13
  for label in labels + ["Stop", "Skip", "On to 20 Fountain Street", "Forget that house"] {
    for tab in [by_key, by_finger] { tab.reload() }
    by_key.key_down(key)
    hold_down(by_finger, holder, walk)

    // From the inn itself, a millimeter decides which way she goes to the house overhead.
    wait(250ms)
    if not labels.has(label) {
      for tab in [by_key, by_finger] { press_keys(tab, "h r") }
    }

    by_key.click(label)
    tap_with_second_finger(by_finger, label)
    expect by_finger.screen() == by_key.screen()
    by_key.key_up(key)
    let_go(by_finger, holder)
    expect by_finger.screen() == by_key.screen()
  }
}

test "a second finger counts whichever comes down or lifts first, unless it slides off or is canceled" {
  set_time_limit(2m)
  (steps, counts) = each(
    ("walk press stop lift", true),
    ("press walk lift stop", true),
    ("press walk stop lift", true),
    ("walk press slide lift stop", false),
    ("walk press cancel", false),
  )
  tab = open_window(390, 800)
  for step in steps.words() {
    match step {
      "walk" => tab.finger_down("Walk with the spin", 20.0, 20.0)
      "stop" => tab.finger_up()
      "press" => tab.finger_down("Look up", 15.0, 15.0, finger: 2)
      "lift" => tab.finger_up(finger: 2)
      "slide" => tab.finger_move("Look up", 15.0, -200.0, finger: 2)
      else => tab.cancel_touch()
    }
  }

  expect is_on(tab, "Look up") == counts
  tab.tap("Look up")
  expect is_on(tab, "Look up") == not counts
}
