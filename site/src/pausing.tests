// Pausing the town, and what starts it again.
import test_tabs { open_blank_tab, wait }
import ./testing/driver { open_town }
import ./testing/readings { is_on, journey }

with test_tabs

test "a pause holds her where she is, until she's sent somewhere" {
  tab = open_town()
  tab.click("Ride a spoke")
  wait(1s)
  tab.click("Pause")
  wait(5s)
  expect journey(tab) == ["To the hub · 108 m"]
  tab.click("Ride a spoke")
  wait(1s)
  expect journey(tab) == ["To the hub · 100 m"]
}

test "the town starts paused for someone who has asked for less motion" {
  tab = open_blank_tab()
  is_reduced = each(false, true)
  tab.set_reduced_motion(is_reduced)
  tab.visit("/")
  expect is_on(tab, "Pause") == is_reduced
}

test "walking, throwing or jumping ends a pause" {
  tab = open_town()
  tab.press("p")
  expect is_on(tab, "Pause")
  tab.press(each("left", "right", "up", "h", "l", "d", "t", "j"))
  expect not is_on(tab, "Pause")
}
