// What one click or tap does, where buttons come and go under it.
import test_tabs { BoundingBox, BrowserTab, css, open_blank_tab, wait }

with test_tabs

type Pointer = mouse | finger

// Tabs that name different browsers have different guidebooks.
fn open_window(width: Int, height: Int, browser: Str = "tab") -> BrowserTab {
  tab = open_blank_tab(browser: browser)
  if width < 760 { tab.add_touch_screen() }
  tab.resize(width, height)
  tab.visit("/")
  tab.set_frame_rate(4)
  tab
}

// Presses whatever is at a point of the window.
fn press_at(tab: BrowserTab, pointer: Pointer, x: F64, y: F64) {
  front = css(["main", "dialog", "dialog:not(.book)"][tab.count(css("dialog"))])
  box = tab.bounding_box(front)
  match pointer {
    :mouse => {
      tab.point_at(front, x - box.x, y - box.y)
      tab.pointer_down()
      tab.pointer_up()
    }
    :finger => {
      tab.finger_down(front, x - box.x, y - box.y)
      tab.finger_up()
    }
  }
}

fn journey(tab: BrowserTab) -> List<Text> { tab.texts(css(".journey p")) }
fn tally(tab: BrowserTab) -> List<Text> { tab.texts(css(".tally")) }

test "a tap on the house overhead sets her off, and it takes another to skip" {
  tab = open_window(390, 800)
  press_at(tab, :finger, 310.0, 120.0)
  expect journey(tab) == ["To 16 Orchard Row · 172 m"] and tally(tab) == ["0/14"]
  wait(1s)
  tab.tap("Skip")
  expect tab.texts(css(".doorstep small")) == ["16 Orchard Row"]
  expect tab.is_visible("New in your guidebook: The House Overhead")
}

test "a tap where Stop is about to be sets her off" {
  (width, height, x, y, trip) = each(
    (390, 800, 362.0, 120.0, "To Orchard Row · 153 m"),
    (667, 375, 160.0, 130.0, "To The Figure-Eight Swings · 80 m"),
  )
  tab = open_window(width, height)
  press_at(tab, :finger, x, y)
  expect journey(tab) == [trip]
}

test "a tap where a pinned house's buttons are about to be leaves it pinned" {
  tab = open_window(667, 375)
  for key in ["h", "escape", "u"] { tab.press(key) }
  wait(2s)
  press_at(tab, :finger, 160.0, 183.0)
  expect tab.has_text(css(".journey p"), "To Slantwise Falls")
  expect tab.is_visible("On to 20 Fountain Street")
}

fn middle(box: BoundingBox) -> (F64, F64) { (box.x + box.width / 2.0, box.y + box.height / 2.0) }

test "wherever a button is about to be, a tap does just what a click does" {
  set_time_limit(3m)
  (width, height) = each((390, 800), (667, 375), (1024, 768))
  by_mouse = open_window(width, height, browser: "mouse")
  by_finger = open_window(width, height, browser: "finger")
  for keys in ["r", "h r"] {
    for key in keys.words() { by_mouse.press(key) }
    for (x, y) in by_mouse.bounding_boxes(css(".notices button")).map(middle) {
      for tab in [by_mouse, by_finger] {
        for key in "{keys} escape".words() { tab.press(key) }
      }

      press_at(by_mouse, :mouse, x, y)
      press_at(by_finger, :finger, x, y)
      expect by_finger.screen() == by_mouse.screen()
      expect by_finger.count(css("button:focus")) == by_mouse.count(css("button:focus"))
    }

    wait(500ms)
  }
}

test "a press does nothing to a button that comes while it's down" {
  pointer = each(Pointer.all)
  tab = open_window(390, 800)
  for key in ["r", "s", "down"] { tab.press(key) }
  wait(250ms)
  tab.press("up")
  if pointer == :mouse {
    tab.hover("Stop")
    tab.pointer_down()
  } else {
    tab.finger_down("Stop", 20.0, 20.0)
  }

  wait(250ms)
  expect tab.is_visible("Come down the far side")
  if pointer == :mouse { tab.pointer_up() } else { tab.finger_up() }
  expect journey(tab).is_empty()
}

fn press_twice(tab: BrowserTab, pointer: Pointer, x: F64, y: F64) {
  press_at(tab, pointer, x, y)
  wait(120ms)
  press_at(tab, pointer, x, y)
}

// Where a control is, once it has been scrolled into view.
fn middle_of(tab: BrowserTab, label: Str) -> (F64, F64) {
  tab.hover(label)
  middle(tab.bounding_box(label))
}

test "a double click in the guidebook does only what its button says" {
  (label, trip) = each(
    ("Take me there: The Paper Moon", "To The Paper Moon · 270 m"),
    ("Take me there: The Same Door", "0 of 12 blocks · 360 m"),
    ("Close", ""),
  )
  tab = open_window(1280, 800)
  tab.press("g")
  (x, y) = middle_of(tab, label)
  press_twice(tab, :mouse, x, y)
  expect journey(tab).join("") == trip and tab.count(css("dialog")) == 0
}

test "after a double press on Skip or Stop she rests, and a second later the town is there again" {
  set_time_limit(3m)
  (width, height) = each((1280, 800), (390, 800), (667, 375))
  (label, pointer) = (each("Skip", "Stop"), each(Pointer.all))
  tab = open_window(width, height)
  tab.press("g")
  tab.click("Take me there: The Paper Moon")
  wait(1s)
  (x, y) = middle_of(tab, label)
  press_twice(tab, pointer, x, y)
  expect journey(tab).is_empty()
  wait(1s)
  if label == "Skip" {
    expect tab.stored(:local, "guidebook") == `{"entries":["moon"]}`
    expect tab.texts(css(".street, .block")) == ["Lantern Walk", "Joiners’ Block"]
  } else {
    expect tab.texts(css(".doorstep small")) == ["3 Fountain Street"] and tally(tab) == ["0/14"]
  }

  press_at(tab, pointer, x, y)
  expect journey(tab).size == 1
}

test "a double press on the house overhead leaves her on her way" {
  tab = open_window(390, 800)
  press_twice(tab, each(Pointer.all), 310.0, 120.0)
  expect journey(tab) == ["To 16 Orchard Row · 172 m"] and tally(tab) == ["0/14"]
}
