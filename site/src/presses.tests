// What one click or tap does, where buttons come and go under it.
import test_tabs { BrowserTab, css, open_blank_tab, wait }

with test_tabs

type Pointer = mouse | finger

// Tabs that name different browsers have different guidebooks.
fn open_window(width: Int, height: Int, browser: Str = "tab") -> BrowserTab {
  tab = open_blank_tab(browser: browser)
  if width < 760 { tab.add_touch_screen() }
  tab.resize(width, height)
  tab.visit("/")
  tab.set_frame_rate(4)
  tab
}

// Presses whatever is at a point of the window.
fn press_at(tab: BrowserTab, pointer: Pointer, x: F64, y: F64) {
  match pointer {
    :mouse => {
      tab.point_at(css("main"), x, y)
      tab.pointer_down()
      tab.pointer_up()
    }
    :finger => {
      tab.finger_down(css("main"), x, y)
      tab.finger_up()
    }
  }
}

fn journey(tab: BrowserTab) -> List<Text> { tab.texts(css(".journey p")) }
fn tally(tab: BrowserTab) -> List<Text> { tab.texts(css(".tally")) }

test "a tap on the house overhead sets her off, and it takes another to skip" {
  tab = open_window(390, 800)
  press_at(tab, :finger, 310.0, 120.0)
  expect journey(tab) == ["To 16 Orchard Row · 172 m"] and tally(tab) == ["0/14"]
  wait(1s)
  tab.tap("Skip")
  expect tab.texts(css(".doorstep small")) == ["16 Orchard Row"]
  expect tab.is_visible("New in your guidebook: The House Overhead")
}

test "a tap where Stop is about to be sets her off" {
  (width, height, x, y, trip) = each(
    (390, 800, 362.0, 120.0, "To Orchard Row · 153 m"),
    (667, 375, 160.0, 130.0, "To The Figure-Eight Swings · 80 m"),
  )
  tab = open_window(width, height)
  press_at(tab, :finger, x, y)
  expect journey(tab) == [trip]
}

test "a tap where a pinned house's buttons are about to be leaves it pinned" {
  tab = open_window(667, 375)
  for key in ["h", "escape", "u"] { tab.press(key) }
  wait(2s)
  press_at(tab, :finger, 160.0, 183.0)
  expect tab.has_text(css(".journey p"), "To Slantwise Falls")
  expect tab.is_visible("On to 20 Fountain Street")
}
