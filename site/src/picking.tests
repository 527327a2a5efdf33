// Picking a house, which stays pinned until she gets there.
import test_tabs { css, wait }
import ./rules/camera { Camera }
import ./rules/doorsteps
import ./rules/drum
import ./rules/houses
import ./rules/lens { Lens }
import ./rules/place { Place }
import ./rules/vector { Vector }
import ./testing/colors { ink }
import ./testing/driver { click_town, hold, open_town, open_window }
import ./testing/pixels { has_color }
import ./testing/readings { journey }

with test_tabs

test "she spots the house straight overhead, and walks half a lap to its door" {
  tab = open_town()
  expect tab.texts(css(".doorstep small")) == ["2 Fountain Street"]
  tab.click("Spot a house")
  expect journey(tab) == ["To 20 Fountain Street · 180 m"]
  expect tab.count(css(".doorstep")) == 0
  wait(23s)
  expect tab.texts(css(".doorstep small")) == ["20 Fountain Street"]
  expect tab.count(css(".sought")) == 0
}

test "a click on a house that's overhead sends her there" {
  tab = open_window(1280, 800)
  click_town(tab, 640.0, 125.0)
  expect journey(tab) == ["To 20 Meadow End · 300 m"]
}

test "a house stays pinned if she's interrupted, until she goes on or forgets it" {
  tab = open_town()
  tab.click("Spot a house")
  wait(5s)
  hold(tab, "left", 1s)
  tab.click("On to 20 Fountain Street")
  expect journey(tab) == ["To 20 Fountain Street · 148 m"]
  tab.press("escape")
  tab.click("Forget that house")
  expect tab.count(css(".sought")) == 0 and tab.count(css(".journey")) == 0
}

// The house is 20 Meadow End, whose front is 126.5 m along the axis. A label has 7 pixels for each
// letter and 12 more at each end, so that of "Dizzy Corner" ends 54 pixels from its middle.
test "a mouse that rests on a house gives it a dark ring and a label, and she stays at the inn" {
  house = houses.nearest(4, 195_000)
  expect doorsteps.name_of(house) == "Dizzy Corner"
  lens = Lens(Camera.on(Place { spot: 15_000 }), 1280.0, 800.0)
  middle = lens.project(drum.point_above(house.door, house.height() / 2.0), 126.5)
  size = (house.height() / 2.0 + 1.5) * lens.scale_at(126.5)
  label = middle + Vector { y: size + 14.0 }
  tab = open_window(1280, 800)
  for is_resting in [false, true] {
    if is_resting { tab.point_at(css("canvas"), 640.0, 125.0) }
    wait(1s)
    for side in [-1.0, 1.0] {
      expect has_color(tab, middle + Vector { x: side * size }, ink) == is_resting
      expect has_color(tab, label + Vector { x: side * 51.0 }, ink) == is_resting
      expect not has_color(tab, label + Vector { x: side * 56.0 }, ink)
    }
  }

  expect tab.texts(css(".doorstep small")) == ["2 Fountain Street"] and journey(tab).is_empty()
}
