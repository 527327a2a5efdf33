// Skipping, by the page's key and button.
import test_tabs { BrowserTab, css, wait }
import ./testing/driver { open_town, press_keys, take_me_to }
import ./testing/readings { is_on, journey, report, seen, tally, whereabouts }

with test_tabs

// The page gives no spot, so each test reads it from the length of a new trip.
fn trip_by(tab: BrowserTab, key: Str) -> List<Text> {
  tab.press(key)
  journey(tab)
}

test "she skips to The Paper Moon, and collects it alone" {
  tab = open_town()
  take_me_to(tab, :moon)
  expect journey(tab) == ["To The Paper Moon · 270 m"]
  wait(1s)
  tab.click("Skip")
  expect whereabouts(tab) == ["Lantern Walk", "Joiners’ Block", "100% of your weight"]
  expect tab.texts(css(".plaque h2")) == ["The Paper Moon"] and tab.count(css(".journey")) == 0
  wait(1s)
  expect tally(tab) == ["1/14"] and seen(tab) == ["The Paper Moon"]

  // This street's spoke has a foot at 135 m.
  expect trip_by(tab, "r") == ["To the hub · 116 m"]
}

test "she skips to the hub and down the far side, and the hub counts even if no frame sees it" {
  tab = open_town()
  press_keys(tab, "r s")
  wait(each(0s, 1s))
  expect whereabouts(tab) == ["Fountain Street", "At the hub", "Weightless"]
  press_keys(tab, "f s")
  wait(1s)
  expect whereabouts(tab) == ["Fountain Street", "Potters’ Block", "100% of your weight"]
  expect seen(tab) == ["The Still Center"] and trip_by(tab, "r") == ["To the hub · 56 m"]
}

test "she skips to the house overhead, which is unpinned, with the whole drum still in view" {
  tab = open_town()
  press_keys(tab, "h s")
  wait(each(0s, 1s))
  expect tab.texts(css(".doorstep small")) == ["20 Fountain Street"]
  expect tab.count(css(".sought, .journey")) == 0 and is_on(tab, "Look up")
  expect seen(tab) == ["The House Overhead"]
  expect trip_by(tab, "h") == ["To 2 Fountain Street · 180 m"]
}

test "she skips out of a lane, which ends a pause" {
  tab = open_town()
  tab.press("up")
  wait(3s)
  tab.press("p")
  expect tab.is_disabled("Jump") and is_on(tab, "Pause")
  tab.press("s")
  expect whereabouts(tab) == ["Orchard Row", "Bakers’ Block", "100% of your weight"]
  expect not is_on(tab, "Pause") and journey(tab).is_empty()
  expect trip_by(tab, "r") == ["To the hub · 131 m"]
}

test "she skips 30 m up the spoke for The Short Cut, and has earned nothing yet" {
  tab = open_town()
  take_me_to(tab, :short_cut)
  tab.click("Skip")
  wait(1s)
  expect tab.texts(css(".block")) == ["30 m up the spoke"] and journey(tab).is_empty()
  expect is_on(tab, "Look up") and seen(tab).is_empty()
  press_keys(tab, "down s")
  expect tab.texts(css(".block")) == ["Dyers’ Block"]
}

test "no time passes for an apple when she skips" {
  tab = open_town()
  tab.set_frame_rate(20)
  tab.press("t")
  wait(1s)
  press_keys(tab, "h s")
  always(() => tab.is_visible("Your apple is in the air."), () => wait(1250ms))
  wait(100ms)
  expect report(tab)
    == ["Your apple flew for 2.3 s and landed 15.2 m with the spin from where you let go."]
}

test "with nowhere to skip to, there's no button, and S changes nothing" {
  keys = each("", "right", "h escape", "l", "j h")
  tab = open_town()
  for key in keys.words() {
    if key == "right" { tab.key_down(key) } else { tab.press(key) }
  }

  wait(500ms)
  if each(false, true) { tab.press("p") }
  before = tab.screen()
  tab.press("s")
  expect tab.screen() == before and not tab.is_visible("Skip")
  expect tab.is_visible("On to 20 Fountain Street") == (keys == "h escape")
}

test "a place that's picked in the air can be skipped to once she has landed" {
  tab = open_town()
  press_keys(tab, "j r s")
  wait(2s)
  expect journey(tab) == ["To the hub · 108 m"]
  tab.click("Skip")
  expect tab.texts(css(".block")) == ["At the hub"]
}

test "a skip past the hub doesn't collect it" {
  tab = open_town()
  take_me_to(tab, :short_cut)
  press_keys(tab, "s h")
  expect journey(tab) == ["To 25 Fountain Street · 90 m"]
  tab.press("s")
  wait(1s)
  expect seen(tab) == ["The House Overhead"]
}

test "an arrow that's still held takes effect after a skip, and the house still counts" {
  tab = open_town()
  tab.key_down("right")
  press_keys(tab, "h s")
  wait(250ms)
  expect whereabouts(tab) == ["Fountain Street", "Joiners’ Block", "178% of your weight"]
  expect seen(tab) == ["The House Overhead"]
}
