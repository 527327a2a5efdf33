import test_tabs { BrowserTab, becomes_true, css, open_tab, wait }
import ./testing/driver { hold, open_town, press_keys, rest_up_the_spoke, start_fresh, take_me_to }
import ./testing/readings { has_saved, is_on, journey, seen, tally }

with test_tabs

// For The Short Cut, the guidebook leaves her 30 m up. She goes on to 44 m, and jumps.
fn do_her_part(tab: BrowserTab, oddity: Oddity) {
  if oddity != :short_cut { return }
  expect becomes_true(30s, () => tab.count(css(".journey")) == 0)
  tab.press("up")
  wait(1750ms)
  tab.press("escape")
  tab.press("j")
  wait(11s)
}

test "the guidebook leads to each of its oddities, and collects it on arrival" {
  set_time_limit(3m)
  oddity = each(Oddity.all)
  tab = open_town()
  tab.click("Guidebook")
  expect tab.is_visible("You have seen 0 of its 14 oddities.") and tab.count(css(".seen")) == 0
  wait(500ms)
  tab.click("Take me there: {oddity.title}")
  do_her_part(tab, oddity)
  expect becomes_true(46s, () => tab.is_visible("New in your guidebook: {oddity.title}"))
  tab.press("g")
  expect tab.texts(css(".seen h3")).has(oddity.title)
  expect tab.is_visible("Go again: {oddity.title}")
}

test "going to The Long Way Down stands back to show the whole drum, the first time and again" {
  set_time_limit(2m)
  tab = open_town()
  for is_seen in [false, true] {
    expect not is_on(tab, "Look up")
    take_me_to(tab, :spiral, is_seen: is_seen)
    expect becomes_true(31s, () => tab.count(css(".journey")) == 0)
    expect tab.texts(css(".plaque h2")) == ["The Long Way Down"]
    expect is_on(tab, "Look up")
    tab.press("u")
  }
}

test "the guidebook outlasts a reload, and is erased only after a yes" {
  tab = open_town()
  hold(tab, "right", 4s)
  tab.reload()
  expect tally(tab) == ["1/14"]
  tab.click("Guidebook")
  expect tab.texts(css(".seen h3")) == ["The Leaning Fountain"]
  expect tab.is_visible("In Tailors’ Block, on Orchard Row.")
  tab.click("Start a fresh guidebook")
  tab.click("Cancel")
  expect tally(tab) == ["1/14"]
  tab.click("Start a fresh guidebook")
  tab.click("Start fresh")
  tab.reload()
  expect tally(tab) == ["0/14"]
}

test "after a fresh start, the sight where she stands counts once she comes back or asks for it" {
  tab = open_town()
  hold(tab, "right", 4s)
  start_fresh(tab)
  wait(10s)
  expect tally(tab) == ["0/14"]
  hold(tab, "left", 4s)
  expect tab.texts(css(".doorstep small")) == ["2 Fountain Street"] and tally(tab) == ["0/14"]
  hold(tab, "right", 4s)
  expect tally(tab) == ["1/14"]
  start_fresh(tab)
  take_me_to(tab, :fountain)
  wait(250ms)
  expect tally(tab) == ["1/14"]
}

test "after a fresh start, The Straight Truth takes a new apple" {
  tab = open_town()
  tab.press("t")
  tab.press("v")
  wait(3s)
  expect tally(tab) == ["1/14"]
  start_fresh(tab)
  wait(5s)
  expect tally(tab) == ["0/14"]
  tab.press("t")
  wait(1s)
  expect tally(tab) == ["1/14"] and tab.is_visible("New in your guidebook: The Straight Truth")
}

// Looking about earns nothing, even if it shows her an old apple's line once more.
test "whatever she last earned, and whichever tab starts fresh, she has to earn it again" {
  set_time_limit(5m)
  (oddity, is_from_another_tab) = (each(Oddity.all), each(false, true))
  tab = open_town()
  take_me_to(tab, oddity)
  do_her_part(tab, oddity)
  wait(2s)
  expect becomes_true(46s, () => tab.count(css(".journey")) == 0)
  expect has_saved(tab, oddity)
  start_fresh(if is_from_another_tab { open_town() } else { tab })
  for key in ["v", "v", "u", "p", "p"] {
    wait(1500ms)
    expect tally(tab) == ["0/14"]
    tab.press(key)
  }

  take_me_to(tab, oddity)
  do_her_part(tab, oddity)
  expect becomes_true(46s, () => has_saved(tab, oddity))
}

test "a lap or a trip to a house that's under way still counts after a fresh start" {
  oddity = each(Oddity.lap, Oddity.house_overhead)
  tab = open_town()
  take_me_to(tab, oddity)
  wait(10s)
  start_fresh(tab)
  expect tally(tab) == ["0/14"]
  expect becomes_true(36s, () => has_saved(tab, oddity))
}

test "two tabs that walk at the same time fill one guidebook" {
  (first, second) = (open_town(), open_town())
  first.key_down("right")
  second.key_down("left")
  wait(4s)
  expect tally(first) == ["2/14"] and tally(second) == ["2/14"]
}

test "a guidebook that can't be read starts empty, and one that can't be saved still works" {
  tab = open_town()
  tab.store(:local, "guidebook", each(`{"entries":["moon","moon"]}`, "nonsense"))
  tab.reload()
  expect tally(tab) == ["0/14"]
  tab.set_storage_full(true)
  hold(tab, "right", 4s)
  expect tally(tab) == ["1/14"]
  expect tab.count(css(".toast", text: "New in your guidebook: The Leaning Fountain")) <= 1
}

test "opening the guidebook lets go of a key that's held" {
  tab = open_town()
  tab.key_down("right")
  tab.press("g")
  wait(5s)
  tab.click("Close")
  expect tab.texts(css(".block")) == ["Bakers’ Block"]
}

test "an entry's sketches show the falls veering left in town, and going right from outside" {
  tab = open_town()
  hold(tab, "left", 4s)
  tab.press("g")
  expect tab.texts(css("figcaption")) == ["In town", "From outside"]
  curve = tab.attribute(css("figure:first-child polyline"), "points") else ""
  line = tab.attribute(css("figure:last-child polyline"), "points") else ""

  // By hand, it starts 37.30 m from the axis and ends 56.70 m from it, 0.292 radians behind.
  expect curve.contains("0.00,37.30 ") and curve.ends_with(" -16.33,54.29")
  expect line.contains("0.00,37.30 ") and line.ends_with(" 42.70,37.30")
}

test "the guidebook is all that's saved, so each visit starts at the inn" {
  tab = open_town()
  hold(tab, "right", 4s)
  tab.press("t")
  tab.press("v")
  tab.reload()
  expect tab.stored_keys(:local) == ["guidebook"] and tab.stored_keys(:session).is_empty()
  expect tab.texts(css(".doorstep small")) == ["2 Fountain Street"]
}

test "a new oddity is saved after those from earlier visits" {
  tab = open_town()
  tab.store(:local, "guidebook", `{"entries":["moon","hub"]}`)
  tab.reload()
  hold(tab, "right", 4s)
  expect tab.stored(:local, "guidebook") == `{"entries":["moon","hub","fountain"]}`
}

test "a guidebook that was saved with the first twelve oddities keeps them all" {
  tab = open_town()
  tab.store(
    :local,
    "guidebook",
    `{"entries":["fountain","falls","windfalls","swings","spiral","ball_game",`
      + `"moon","boomerang","hub","house_overhead","lap","straight_line"]}`,
  )
  tab.reload()
  tab.press("g")
  expect tab.is_visible("You have seen 12 of its 14 oddities.") and tab.count(css(".seen")) == 12
  expect tab.texts(css("li:not(.seen) h3")) == ["The Faithful Apple", "The Short Cut"]
}

test "an apple that's dropped in the air is collected as she lands, and a tossed one isn't" {
  key = each("d", "t")
  tab = open_town()
  tab.press("j")
  wait(1s)
  tab.press(key)
  always(() => tally(tab) == ["0/14"], () => wait(750ms))
  wait(250ms)
  expect has_saved(tab, :faithful_apple) == (key == "d")
  wait(250ms)
  expect tab.is_visible(
    "Your apple flew for 1.0 s and landed 3.6 m with the spin from where you let go."
  ) == (key == "d")
}

test "The Faithful Apple is offered only when a jump would be taken" {
  (key, time, is_offered) = each(
    ("r", 13_750ms, true),
    ("r", 14s, false),
    ("r", 15s, true),
    ("up", 3s, false),
    ("j", 1s, false),
  )
  tab = open_town()
  tab.press(key)
  wait(time)
  tab.press("escape")
  tab.press("g")
  expect tab.is_disabled("Take me there: The Faithful Apple") == not is_offered
}

// After the jump from the hub, her mark is 12 m from the far half's foot.
test "going to The Short Cut rides 30 m up the nearer half, and shows the whole drum" {
  (is_from_hub, keys, way) = each((false, "", 90), (true, "", 26), (true, "j", 42))
  tab = open_town()
  if is_from_hub { rest_up_the_spoke(tab, 56) }
  press_keys(tab, keys)
  take_me_to(tab, :short_cut)
  expect journey(tab) == ["To 30 m up the spoke · {way} m"]
  wait(15s)
  expect tab.texts(css(".block")) == ["30 m up the spoke"] and not has_saved(tab, :short_cut)
  expect is_on(tab, "Look up")
}

test "both of a jump's oddities are collected on landing, whichever tab starts fresh in the air" {
  tab = open_town()
  rest_up_the_spoke(tab, 44)
  take_me_to(tab, :faithful_apple)
  wait(5s)
  start_fresh(if each(false, true) { open_town() } else { tab })
  wait(5s)
  expect tally(tab) == ["0/14"]
  wait(1s)
  expect tab.stored(:local, "guidebook")
    == `{"entries":["faithful_apple","short_cut"],"fresh_starts":1}`
}

// She crosses Spiral Parade 9.9 m from the viewpoint of The Long Way Down.
test "a sight on a street that she only crosses counts at any frame rate, unless she skips" {
  set_time_limit(3m)
  (rate, does_skip) =
    each((8, false), (30, false), (50, false), (60, false), (120, false), (60, true))
  tab = open_town()
  tab.set_frame_rate(rate)
  press_keys(tab, "h s")
  take_me_to(tab, :moon)
  expect journey(tab) == ["To The Paper Moon · 120 m"]
  if does_skip { tab.press("s") } else { wait(16s) }
  tab.press("g")
  expect tab.count(css(".journey")) == 0
  expect tab.texts(css(".seen h3")).filter(title => title != "The Long Way Down")
    == ["The Paper Moon", "The House Overhead"]
  expect has_saved(tab, :spiral) == not does_skip
}

// A tab that's frozen, or kept for the Back button, hears nothing while it's away. Here the other
// tab is in another browser, and what it saved is copied across.
fn while_away(tab: BrowserTab, is_told: Bool, steps: fn(BrowserTab)) {
  tab.hide()
  other = open_town(browser: "other")
  other.store(:local, "guidebook", tab.stored(:local, "guidebook"))
  steps(other)
  tab.store(:local, "guidebook", other.stored(:local, "guidebook"), is_heard: is_told)
  other.close()
  tab.show()
}

test "a tab that was away during a fresh start doesn't bring back the hub until she returns to it" {
  tab = open_town()
  press_keys(tab, "r s")
  while_away(tab, each(true, false), other => {
    start_fresh(other)
    press_keys(other, "h s")
  })

  wait(20s)
  expect tally(tab) == ["1/14"] and seen(tab) == ["The House Overhead"]
  press_keys(tab, "down s r s")
  expect seen(tab) == ["The Still Center", "The House Overhead"]
}

// She has tossed an apple, whose line would earn The Straight Truth from outside. The other tab may
// leave the very entries that this one last saw.
test "whatever another tab did meanwhile, a fresh guidebook gains only what she earns afterward" {
  set_time_limit(3m)
  here = each("t", "r s t", "r s fresh t")
  there = each("h s", "h s fresh", "h s fresh h s", "h s fresh r s", "r s fresh h s fresh r s")
  tab = open_town()
  play(tab, here)
  wait(1s)
  while_away(tab, each(true, false), other => play(other, there))
  before = tab.stored(:local, "guidebook")
  tab.press("v")
  wait(3s)
  if there.contains("fresh") {
    expect tab.stored(:local, "guidebook") == before
    play(tab, "t")
    wait(1s)
  }

  expect has_saved(tab, :straight_line)
}

fn play(tab: BrowserTab, steps: Str) {
  for step in steps.words() {
    if step == "fresh" { start_fresh(tab) } else { tab.press(step) }
  }
}

// She's at the fountain, and the trip's end is the first thing that happens on her return.
test "a tab that comes back as a lap or a skip ends there earns the lap, but not the sight" {
  is_lap = each(true, false)
  tab = open_town()
  hold(tab, "right", 4s)
  if is_lap {
    tab.press("l")
    wait(44_750ms)
  } else {
    tab.press_in("Walk against the spin", "enter")
  }

  while_away(tab, each(true, false), other => play(other, "fresh r s"))
  tab.press("s")
  wait(2s)
  expect has_saved(tab, :lap) == is_lap and has_saved(tab, :hub) and not has_saved(tab, :fountain)
}

test "a guidebook that the browser has cleared is a fresh one too" {
  tab = open_town()
  play(tab, "r s")
  text = each(none, some(`{"entries":["moon"]}`))
  tab.store(:local, "guidebook", text, is_heard: each(true, false))
  wait(1s)
  expect tab.stored(:local, "guidebook") == text
  expect tally(tab) == [if text is none { "0/14" } else { "1/14" }]
}

test "a guidebook that can't be saved keeps all that she collects, until she starts fresh" {
  tab = open_town()
  tab.set_storage_full(true)
  for _ in 0..2 {
    play(tab, "down s h s r s")
    wait(1s)
    expect tally(tab) == ["2/14"]
    start_fresh(tab)
    wait(1s)
    expect tally(tab) == ["0/14"]
  }
}
