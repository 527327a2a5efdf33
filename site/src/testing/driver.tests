// The steps that the page's tests take. readings.tests has what they then read from the panels.
import test_tabs { BrowserTab, becomes_true, css, open_blank_tab, open_tab, wait }
import ../rules/oddity { Oddity }

// Tabs that name different browsers have different guidebooks.
pub fn open_town(browser: Str = "tab") -> BrowserTab {
  tab = open_tab("/", browser: browser)
  tab.set_frame_rate(4)
  tab
}

// A window that's as narrow as a phone's has a touch screen, unless `has_touch` says otherwise.
pub fn open_window(
  width: Int,
  height: Int,
  has_touch: Bool? = none,
  browser: Str = "tab",
) -> BrowserTab {
  tab = open_blank_tab(browser: browser)
  if has_touch else (width < 760) { tab.add_touch_screen() }
  tab.resize(width, height)
  tab.visit("/")
  tab.set_frame_rate(4)
  tab
}

// A small window is quicker to paint while she's on her way to what a test will look at.
pub fn open_small_town(has_touch: Bool = false) -> BrowserTab {
  open_window(360, 300, has_touch: has_touch)
}

// Presses each key of a list such as "h s", with no frame in between.
pub fn press_keys(tab: BrowserTab, keys: Str) {
  for key in keys.words() { tab.press(key) }
}

pub fn hold(tab: BrowserTab, key: Str, time: Duration) {
  tab.key_down(key)
  wait(time)
  tab.key_up(key)
}

pub fn click_town(tab: BrowserTab, x: F64, y: F64) {
  tab.point_at(css("canvas"), x, y)
  tab.pointer_down()
  tab.pointer_up()
}

// From the inn, it's 60 m to the foot of her spoke, and she goes a meter in each of these frames.
pub fn rest_up_the_spoke(tab: BrowserTab, meters: Int) {
  tab.set_frame_rate(8)
  tab.press("r")
  wait(125ms * (60 + meters))
  tab.press("escape")
  tab.set_frame_rate(4)
}

pub fn take_me_to(tab: BrowserTab, oddity: Oddity, is_seen: Bool = false) {
  tab.press("g")
  tab.click("{if is_seen { "Go again" } else { "Take me there" }}: {oddity.title}")
}

// The guidebook does all but one oddity for her. For The Short Cut it leaves her 30 m up, so she
// goes on to 44 m, and jumps.
pub fn do_her_part(tab: BrowserTab, oddity: Oddity) {
  if oddity != :short_cut { return }
  expect becomes_true(30s, () => tab.count(css(".journey")) == 0)
  tab.press("up")
  wait(1750ms)
  tab.press("escape")
  tab.press("j")
  wait(11s)
}

// By keys, since the page measures clicks that come this quickly, which takes Chromium.
pub fn start_fresh(tab: BrowserTab) {
  tab.press("g")
  for label in ["Start a fresh guidebook", "Start fresh", "Close"] { tab.press_in(label, "enter") }
}
