// Picking a house, which stays pinned until she gets there.
import test_tabs { css, wait }
import ./testing/driver { click_town, hold, open_town, open_window }
import ./testing/readings { journey }

with test_tabs

test "she spots the house straight overhead, and walks half a lap to its door" {
  tab = open_town()
  expect tab.texts(css(".doorstep small")) == ["2 Fountain Street"]
  tab.click("Spot a house")
  expect journey(tab) == ["To 20 Fountain Street · 180 m"]
  expect tab.count(css(".doorstep")) == 0
  wait(23s)
  expect tab.texts(css(".doorstep small")) == ["20 Fountain Street"]
  expect tab.count(css(".sought")) == 0
}

test "a click on a house that's overhead sends her there" {
  tab = open_window(1280, 800)
  click_town(tab, 640.0, 125.0)
  expect journey(tab) == ["To 20 Meadow End · 300 m"]
}

test "a house stays pinned if she's interrupted, until she goes on or forgets it" {
  tab = open_town()
  tab.click("Spot a house")
  wait(5s)
  hold(tab, "left", 1s)
  tab.click("On to 20 Fountain Street")
  expect journey(tab) == ["To 20 Fountain Street · 148 m"]
  tab.press("escape")
  tab.click("Forget that house")
  expect tab.count(css(".sought")) == 0 and tab.count(css(".journey")) == 0
}
