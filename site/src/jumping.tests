// Jumping, by the page's keys and buttons.
import test_tabs { css, wait }
import ./testing/driver { click_town, open_small_town, open_town, press_keys, rest_up_the_spoke }
import ./testing/readings { is_on, journey, report, whereabouts }

with test_tabs

test "she jumps from the inn, is weightless, and lands next door" {
  tab = open_town()
  if each(false, true) { tab.press("j") } else { tab.click("Jump") }
  always(
    () => {
      whereabouts(tab) == ["Fountain Street", "In the air", "Weightless"]
        and report(tab) == ["You’re in the air."]
        and tab.count(css(".doorstep")) == 0
    },
    () => wait(1750ms),
  )
  wait(250ms)
  expect report(tab) == ["You flew for 1.9 s and landed 7.7 m with the spin from where you jumped."]
  expect tab.texts(css(".doorstep small")) == ["3 Fountain Street"]
}

test "she keeps her walking speed, and walks on as she lands if the key is still held" {
  (key, time, words, weight) = each(
    ("right", 1250ms, "1.2 s and landed 13.3 m with", 178),
    ("left", 3750ms, "3.5 s and landed 8.6 m against", 44),
  )
  tab = open_town()
  tab.key_down(key)
  tab.press("j")
  wait(time)
  expect report(tab) == ["You flew for {words} the spin from where you jumped."]
  expect whereabouts(tab) == ["Fountain Street", "Bakers’ Block", "{weight}% of your weight"]
}

test "she jumps over the seam to Slantwise Falls, whose card waits until she lands" {
  tab = open_town()
  tab.key_down("left")
  wait(1500ms)
  tab.press("j")
  tab.key_up("left")
  expect tab.count(css(".blocks .here:first-child")) == 1
  always(() => tab.count(css(".plaque, .toast")) == 0, () => wait(3500ms))
  expect tab.count(css(".blocks .here:last-child")) == 1
  wait(250ms)
  expect tab.is_visible("New in your guidebook: Slantwise Falls")
  expect tab.texts(css(".plaque h2")) == ["Slantwise Falls"] and tab.count(css(".entered")) == 0
}

test "she can't jump in a lane, and in the air she can't jump, walk a lap or change street" {
  tab = open_town()
  tab.press("up")
  wait(3s)
  tab.press("j")
  expect tab.is_disabled("Jump") and report(tab).is_empty()
  wait(3s)
  labels = ["Jump", "Walk a lap", "Next street, or lift up", "Previous street, or lift down"]
  tab.press("j")
  wait(1s)
  for label in labels { expect tab.is_disabled(label) }
  press_keys(tab, "j l up down")
  wait(1s)
  for label in labels { expect not tab.is_disabled(label) }
  expect journey(tab).is_empty() and tab.texts(css(".street")) == ["Orchard Row"]
}

test "from 52 m up she's told why not, and stays in the lift, still paused" {
  tab = open_town()
  rest_up_the_spoke(tab, 52)
  tab.press("p")
  tab.click("Jump")
  wait(1s)
  expect tab.is_visible("You’d drift for 33 s. Jump from lower down, or from the hub.")
  expect tab.texts(css(".block")) == ["52 m up the spoke"] and report(tab).is_empty()
  expect is_on(tab, "Pause")
}

// With her half's foot at the bottom of the whole drum, the inn is 60° to the left of it.
test "from the hub she picks the inn in the air, and walks there from the mark unless she stops" {
  set_time_limit(2m)
  does_stop = each(false, true)
  tab = open_small_town()
  rest_up_the_spoke(tab, 56)
  wait(2s)
  tab.press("j")
  expect tab.count(css(".offer, .plaque")) == 0
  tab.resize(1280, 800)
  click_town(tab, 394.0, 504.0)
  tab.resize(360, 300)
  always(() => journey(tab) == ["To 2 Fountain Street · 108 m"], () => wait(6750ms))
  if does_stop { tab.press("escape") }
  wait(15s)
  expect report(tab) == ["You flew for 7.0 s, from the hub to the street."]
  expect journey(tab).is_empty()
  if does_stop {
    tab.press("r")
    expect whereabouts(tab)[1] == "Potters’ Block" and journey(tab) == ["To the hub · 68 m"]
  } else {
    expect tab.texts(css(".doorstep small")) == ["2 Fountain Street"]
  }
}

test "in the air she spots the house that's over her head, and not over the mark" {
  tab = open_town()
  rest_up_the_spoke(tab, 44)
  tab.press("j")
  tab.press("h")
  expect report(tab) == ["You’re in the air, on a flight of 11 s."]
  expect journey(tab) == ["To 25 Fountain Street · 5 m"]
}

test "of a key that's held and a place that's picked in the air, the later one wins" {
  (steps, weight, is_on_trip) = each(
    ("down", 44, false),
    ("down up", 100, false),
    ("pick down", 44, false),
    ("down pick", 178, true),
    ("pick down up", 178, true),
  )
  tab = open_town()
  tab.press("j")
  for step in steps.words() {
    match step {
      "down" => tab.key_down("left")
      "up" => tab.key_up("left")
      else => tab.press("r")
    }
  }

  wait(2s)
  expect whereabouts(tab) == ["Fountain Street", "Bakers’ Block", "{weight}% of your weight"]
  expect (journey(tab) == ["To the hub · 108 m"]) == is_on_trip
}
