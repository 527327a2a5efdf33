// Getting about the streets, lanes and spokes, and walking a lap.
import test_tabs { css, wait }
import ./testing/driver { click_town, hold, open_town, open_window }
import ./testing/readings { journey, tally }

with test_tabs

test "she walks while an arrow key is held, over the seam too, and stops when it's let go" {
  tab = open_town()
  expect tab.texts(css(".block")) == ["Bakers’ Block"]
  hold(tab, "right", 4s)
  wait(5s)
  expect tab.texts(css(".block")) == ["Coopers’ Block"]
  hold(tab, "left", 8s)
  expect tab.texts(css(".block")) == ["Weavers’ Block"]
}

test "she takes a lane to the next street, and can't go past the first" {
  tab = open_town()
  expect tab.is_disabled("Previous street, or lift down")
  tab.press("up")
  expect journey(tab) == ["To Orchard Row · 45 m"]
  wait(6s)
  expect tab.texts(css(".street")) == ["Orchard Row"] and tab.count(css(".journey")) == 0
  tab.click("Previous street, or lift down")
  wait(4s)
  expect tab.texts(css(".street")) == ["Fountain Street"]
}

test "she grows lighter up a spoke, floats at the hub, and comes down on the far side" {
  tab = open_town()
  tab.click("Ride a spoke")
  expect journey(tab) == ["To the hub · 116 m"]
  expect tab.texts(css(".weight")) == ["178% of your weight"]
  wait(11s)
  tab.click("Stop")
  wait(2s)
  expect tab.texts(css(".block")) == ["28 m up the spoke"]
  expect tab.texts(css(".weight")) == ["50% of your weight"]
  tab.press("up")
  wait(4s)
  expect tab.texts(css(".block")) == ["At the hub"] and tab.texts(css(".weight")) == ["Weightless"]
  tab.click("Come down the far side")
  wait(8s)
  expect tab.texts(css(".block")) == ["Potters’ Block"]
  expect tab.texts(css(".weight")) == ["100% of your weight"]
}

test "from high up a spoke, she goes through the hub to the house overhead, and collects both" {
  tab = open_town()
  tab.press("r")
  wait(13_750ms)
  tab.press("escape")
  expect tab.texts(css(".block")) == ["50 m up the spoke"]
  tab.click("Spot a house")
  expect journey(tab) == ["To 25 Fountain Street · 70 m"]
  always(() => tab.count(css(".plaque")) == 0, () => wait(750ms))
  expect journey(tab) == ["To 25 Fountain Street · 64 m"]
  wait(8_500ms)
  expect tab.texts(css(".doorstep small")) == ["25 Fountain Street"]
  tab.press("g")
  expect tab.texts(css(".seen h3"))
    == ["The Leaning Fountain", "The Still Center", "The House Overhead"]
}

// Her spoke runs up the middle of the window, and the hub is about 300 pixels from the top.
test "a click on her spoke takes her on up, even if it's beyond the hub" {
  set_time_limit(2m)
  tab = open_town()
  tab.press("r")
  wait(13s)
  tab.press("escape")
  tab.resize(1280, 800)
  wait(1s)
  expect tab.texts(css(".block")) == ["44 m up the spoke"]
  click_town(tab, 640.0, 200.0)
  expect journey(tab) == ["To the hub · 12 m"]
}

test "a walk button works while it's held, even if the pointer slips off it" {
  tab = open_town()
  tab.hover("Walk against the spin")
  tab.pointer_down()
  wait(1s)
  tab.point_at(css("canvas"), 300.0, 300.0)
  expect tab.texts(css(".weight")) == ["44% of your weight"]
  tab.pointer_up()
  expect tab.texts(css(".weight")) == ["100% of your weight"]
}

test "a walk button that's pressed by the keyboard takes her a few paces" {
  tab = open_town()
  tab.press_in("Walk with the spin", "enter")
  wait(2s)
  expect tab.texts(css(".doorstep small")) == ["3 Fountain Street"]
}

test "with both arrows down the later one wins, and then the other takes over" {
  tab = open_town()
  tab.key_down("right")
  tab.key_down("left")
  expect tab.texts(css(".weight")) == ["44% of your weight"]
  tab.key_up("left")
  wait(500ms)
  expect tab.texts(css(".weight")) == ["178% of your weight"]
}

test "a lap passes every block once, and ends at the same door" {
  tab = open_town()
  tab.click("Walk a lap")
  var passed = List<Text>()
  for i in 1..=12 {
    wait(3750ms)
    passed.append(tab.texts(css(".block")))
    expect tab.count(css(".blocks .entered")) == i
    if i == 4 { expect journey(tab) == ["4 of 12 blocks · 240 m"] }
  }

  expect passed.map(name => name.replace("’ Block", "")).join(" ")
    == "Coopers Dyers Farriers Glaziers Hatters Joiners Masons Potters Ropers Tailors Weavers Bakers"
  wait(1s)
  expect tab.texts(css(".lap-done")) == ["One lap: all 12 blocks, and back where you began."]
  expect tab.texts(css(".doorstep small")) == ["2 Fountain Street"]
}

test "the blocks that she has passed are cleared when she takes a lane" {
  tab = open_town()
  hold(tab, "left", 7500ms)
  expect tab.count(css(".blocks .entered")) == 2
  expect tab.count(css(".blocks .entered:nth-child(n + 11)")) == 2
  expect tab.count(css(".blocks .here:nth-child(11)")) == 1
  tab.press("up")
  wait(7s)
  expect tab.texts(css(".street")) == ["Orchard Row"] and tab.count(css(".blocks .entered")) == 0
}

test "a lap sets off with the spin, even if she last walked against it" {
  tab = open_window(1280, 800)
  hold(tab, "left", 1s)
  tab.press("l")
  expect tab.texts(css(".weight")) == ["178% of your weight"]
  wait(3750ms)
  expect tab.texts(css(".block")) == ["Coopers’ Block"]
  expect journey(tab) == ["1 of 12 blocks · 330 m"]
  wait(42s)
  expect tab.texts(css(".doorstep h2")) == ["Plum Cottage 1 Fountain Street"]
  expect tally(tab) == ["3/14"]
}

test "an arrow that's held with Ctrl or Alt doesn't walk" {
  tab = open_window(1280, 800)
  tab.key_down(each("ctrl", "alt"))
  tab.key_down("right")
  wait(2s)
  expect tab.texts(css(".doorstep h2")) == ["The Halfway Inn 2 Fountain Street"]
  expect tab.texts(css(".weight")) == ["100% of your weight"]
}
