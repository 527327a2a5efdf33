// Skipping, by the page's key and button.
import test_tabs { BrowserTab, css, wait }
import ./driver { open_town }

with test_tabs

fn journey(tab: BrowserTab) -> List<Text> { tab.texts(css(".journey p")) }
fn whereabouts(tab: BrowserTab) -> List<Text> { tab.texts(css(".street, .block, .weight")) }
fn is_on(tab: BrowserTab, switch: Str) -> Bool { tab.attribute(switch, "aria-pressed") == "true" }

fn seen(tab: BrowserTab) -> List<Text> {
  tab.press("g")
  titles = tab.texts(css(".seen h3"))
  tab.click("Close")
  titles
}

fn take_me_to(tab: BrowserTab, title: Str) {
  tab.press("g")
  tab.click("Take me there: {title}")
}

// The page gives no spot, so each test reads it from the length of a new trip.
fn trip_by(tab: BrowserTab, key: Str) -> List<Text> {
  tab.press(key)
  journey(tab)
}

test "she skips to The Paper Moon, and collects it alone" {
  tab = open_town()
  take_me_to(tab, "The Paper Moon")
  expect journey(tab) == ["To The Paper Moon · 270 m"]
  wait(1s)
  tab.click("Skip")
  expect whereabouts(tab) == ["Lantern Walk", "Joiners’ Block", "100% of your weight"]
  expect tab.texts(css(".plaque h2")) == ["The Paper Moon"] and tab.count(css(".journey")) == 0
  wait(1s)
  expect tab.texts(css(".tally")) == ["1/14"] and seen(tab) == ["The Paper Moon"]

  // This street's spoke has a foot at 135 m.
  expect trip_by(tab, "r") == ["To the hub · 116 m"]
}

test "she skips to the hub and down the far side, and the hub counts even if no frame sees it" {
  tab = open_town()
  for key in ["r", "s"] { tab.press(key) }
  wait(each(0s, 1s))
  expect whereabouts(tab) == ["Fountain Street", "At the hub", "Weightless"]
  for key in ["f", "s"] { tab.press(key) }
  wait(1s)
  expect whereabouts(tab) == ["Fountain Street", "Potters’ Block", "100% of your weight"]
  expect seen(tab) == ["The Still Center"] and trip_by(tab, "r") == ["To the hub · 56 m"]
}

test "she skips to the house overhead, which is unpinned, with the whole drum still in view" {
  tab = open_town()
  for key in ["h", "s"] { tab.press(key) }
  wait(each(0s, 1s))
  expect tab.texts(css(".doorstep small")) == ["20 Fountain Street"]
  expect tab.count(css(".sought, .journey")) == 0 and is_on(tab, "Look up")
  expect seen(tab) == ["The House Overhead"]
  expect trip_by(tab, "h") == ["To 2 Fountain Street · 180 m"]
}

test "she skips out of a lane, which ends a pause" {
  tab = open_town()
  tab.press("up")
  wait(3s)
  tab.press("p")
  expect tab.is_disabled("Jump") and is_on(tab, "Pause")
  tab.press("s")
  expect whereabouts(tab) == ["Orchard Row", "Bakers’ Block", "100% of your weight"]
  expect not is_on(tab, "Pause") and journey(tab).is_empty()
  expect trip_by(tab, "r") == ["To the hub · 131 m"]
}

test "she skips 30 m up the spoke for The Short Cut, and has earned nothing yet" {
  tab = open_town()
  take_me_to(tab, "The Short Cut")
  tab.click("Skip")
  wait(1s)
  expect tab.texts(css(".block")) == ["30 m up the spoke"] and journey(tab).is_empty()
  expect is_on(tab, "Look up") and seen(tab).is_empty()
  for key in ["down", "s"] { tab.press(key) }
  expect tab.texts(css(".block")) == ["Dyers’ Block"]
}

test "no time passes for an apple when she skips" {
  tab = open_town()
  tab.set_frame_rate(20)
  tab.press("t")
  wait(1s)
  for key in ["h", "s"] { tab.press(key) }
  always(() => tab.is_visible("Your apple is in the air."), () => wait(1250ms))
  wait(100ms)
  expect tab.texts(css(".apple-report p"))
    == ["Your apple flew for 2.3 s and landed 15.2 m with the spin from where you let go."]
}

test "with nowhere to skip to, there's no button, and S changes nothing" {
  keys = each("", "right", "h escape", "l", "j h")
  tab = open_town()
  for key in keys.words() {
    if key == "right" { tab.key_down(key) } else { tab.press(key) }
  }

  wait(500ms)
  if each(false, true) { tab.press("p") }
  before = tab.screen()
  tab.press("s")
  expect tab.screen() == before and not tab.is_visible("Skip")
  expect tab.is_visible("On to 20 Fountain Street") == (keys == "h escape")
}

test "a place that's picked in the air can be skipped to once she has landed" {
  tab = open_town()
  for key in ["j", "r", "s"] { tab.press(key) }
  wait(2s)
  expect journey(tab) == ["To the hub · 108 m"]
  tab.click("Skip")
  expect tab.texts(css(".block")) == ["At the hub"]
}

test "a skip past the hub doesn't collect it" {
  tab = open_town()
  take_me_to(tab, "The Short Cut")
  for key in ["s", "h"] { tab.press(key) }
  expect journey(tab) == ["To 25 Fountain Street · 90 m"]
  tab.press("s")
  wait(1s)
  expect seen(tab) == ["The House Overhead"]
}

test "an arrow that's still held takes effect after a skip, and the house still counts" {
  tab = open_town()
  tab.key_down("right")
  for key in ["h", "s"] { tab.press(key) }
  wait(250ms)
  expect whereabouts(tab) == ["Fountain Street", "Joiners’ Block", "178% of your weight"]
  expect seen(tab) == ["The House Overhead"]
}

test "the help lists S" {
  tab = open_town()
  tab.press("?")
  rows = tab.texts(css("dl.shortcuts dt, dl.shortcuts dd"))
  expect rows[(rows.find("Skip") else panic("it isn't listed")) + 1] == "S"
}
