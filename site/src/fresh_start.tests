// Starting a fresh guidebook, in this tab or in another.
import test_tabs { BrowserTab, becomes_true, css, wait }
import ./rules/oddity { Oddity }
import ./testing/driver {
  do_her_part, hold, open_town, press_keys, rest_up_the_spoke, start_fresh, take_me_to,
}
import ./testing/readings { has_saved, seen, tally }

with test_tabs

test "after a fresh start, the sight where she stands counts once she comes back or asks for it" {
  tab = open_town()
  hold(tab, "right", 4s)
  start_fresh(tab)
  wait(10s)
  expect tally(tab) == ["0/14"]
  hold(tab, "left", 4s)
  expect tab.texts(css(".doorstep small")) == ["2 Fountain Street"] and tally(tab) == ["0/14"]
  hold(tab, "right", 4s)
  expect tally(tab) == ["1/14"]
  start_fresh(tab)
  take_me_to(tab, :fountain)
  wait(250ms)
  expect tally(tab) == ["1/14"]
}

test "after a fresh start, The Straight Truth takes a new apple" {
  tab = open_town()
  tab.press("t")
  tab.press("v")
  wait(3s)
  expect tally(tab) == ["1/14"]
  start_fresh(tab)
  wait(5s)
  expect tally(tab) == ["0/14"]
  tab.press("t")
  wait(1s)
  expect tally(tab) == ["1/14"] and tab.is_visible("New in your guidebook: The Straight Truth")
}

// Looking about earns nothing, even if it shows her an old apple's line once more.
test "whatever she last earned, and whichever tab starts fresh, she has to earn it again" {
  set_time_limit(5m)
  (oddity, is_from_another_tab) = (each(Oddity.all), each(false, true))
  tab = open_town()
  take_me_to(tab, oddity)
  do_her_part(tab, oddity)
  wait(2s)
  expect becomes_true(46s, () => tab.count(css(".journey")) == 0)
  expect has_saved(tab, oddity)
  start_fresh(if is_from_another_tab { open_town() } else { tab })
  for key in ["v", "v", "u", "p", "p"] {
    wait(1500ms)
    expect tally(tab) == ["0/14"]
    tab.press(key)
  }

  take_me_to(tab, oddity)
  do_her_part(tab, oddity)
  expect becomes_true(46s, () => has_saved(tab, oddity))
}

test "a lap or a trip to a house that's under way still counts after a fresh start" {
  oddity = each(Oddity.lap, Oddity.house_overhead)
  tab = open_town()
  take_me_to(tab, oddity)
  wait(10s)
  start_fresh(tab)
  expect tally(tab) == ["0/14"]
  expect becomes_true(36s, () => has_saved(tab, oddity))
}

test "both of a jump's oddities are collected on landing, whichever tab starts fresh in the air" {
  tab = open_town()
  rest_up_the_spoke(tab, 44)
  take_me_to(tab, :faithful_apple)
  wait(5s)
  start_fresh(if each(false, true) { open_town() } else { tab })
  wait(5s)
  expect tally(tab) == ["0/14"]
  wait(1s)
  expect tab.stored(:local, "guidebook")
    == `{"entries":["faithful_apple","short_cut"],"fresh_starts":1}`
}

// A tab that's frozen, or kept for the Back button, hears nothing while it's away. Here the other
// tab is in another browser, and what it saved is copied across.
fn while_away(tab: BrowserTab, is_told: Bool, steps: fn(BrowserTab)) {
  tab.hide()
  other = open_town(browser: "other")
  other.store(:local, "guidebook", tab.stored(:local, "guidebook"))
  steps(other)
  tab.store(:local, "guidebook", other.stored(:local, "guidebook"), is_heard: is_told)
  other.close()
  tab.show()
}

test "a tab that was away during a fresh start doesn't bring back the hub until she returns to it" {
  tab = open_town()
  press_keys(tab, "r s")
  while_away(tab, each(true, false), other => {
    start_fresh(other)
    press_keys(other, "h s")
  })

  wait(20s)
  expect tally(tab) == ["1/14"] and seen(tab) == ["The House Overhead"]
  press_keys(tab, "down s r s")
  expect seen(tab) == ["The Still Center", "The House Overhead"]
}

// She has tossed an apple, whose line would earn The Straight Truth from outside. The other tab may
// leave the very entries that this one last saw.
test "whatever another tab did meanwhile, a fresh guidebook gains only what she earns afterward" {
  set_time_limit(3m)
  here = each("t", "r s t", "r s fresh t")
  there = each("h s", "h s fresh", "h s fresh h s", "h s fresh r s", "r s fresh h s fresh r s")
  tab = open_town()
  play(tab, here)
  wait(1s)
  while_away(tab, each(true, false), other => play(other, there))
  before = tab.stored(:local, "guidebook")
  tab.press("v")
  wait(3s)
  if there.contains("fresh") {
    expect tab.stored(:local, "guidebook") == before
    play(tab, "t")
    wait(1s)
  }

  expect has_saved(tab, :straight_line)
}

// Each step is a key, or "fresh" for a fresh start.
fn play(tab: BrowserTab, steps: Str) {
  for step in steps.words() {
    if step == "fresh" { start_fresh(tab) } else { tab.press(step) }
  }
}

// She's at the fountain, and the trip's end is the first thing that happens on her return.
test "a tab that comes back as a lap or a skip ends there earns the lap, but not the sight" {
  is_lap = each(true, false)
  tab = open_town()
  hold(tab, "right", 4s)
  if is_lap {
    tab.press("l")
    wait(44_750ms)
  } else {
    tab.press_in("Walk against the spin", "enter")
  }

  while_away(tab, each(true, false), other => play(other, "fresh r s"))
  tab.press("s")
  wait(2s)
  expect has_saved(tab, :lap) == is_lap and has_saved(tab, :hub) and not has_saved(tab, :fountain)
}

test "a guidebook that the browser has cleared is a fresh one too" {
  tab = open_town()
  play(tab, "r s")
  text = each(none, some(`{"entries":["moon"]}`))
  tab.store(:local, "guidebook", text, is_heard: each(true, false))
  wait(1s)
  expect tab.stored(:local, "guidebook") == text
  expect tally(tab) == [if text is none { "0/14" } else { "1/14" }]
}

test "a guidebook that can't be saved keeps all that she collects, until she starts fresh" {
  tab = open_town()
  tab.set_storage_full(true)
  for _ in 0..2 {
    play(tab, "down s h s r s")
    wait(1s)
    expect tally(tab) == ["2/14"]
    start_fresh(tab)
    wait(1s)
    expect tally(tab) == ["0/14"]
  }
}
