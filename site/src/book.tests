import test_tabs { BrowserTab, becomes_true, css, wait }
import ./driver { hold, open_town }

with test_tabs

fn tally(tab: BrowserTab) -> List<Text> { tab.texts(css(".tally")) }

test "the guidebook leads to each of its oddities, and collects it on arrival" {
  set_time_limit(3m)
  oddity = each(Oddity.all)
  tab = open_town()
  tab.click("Guidebook")
  expect tab.is_visible("You have seen 0 of its 12 oddities.") and tab.count(css(".seen")) == 0
  tab.click("Take me there: {oddity.title}")
  expect becomes_true(46s, () => tab.is_visible("New in your guidebook: {oddity.title}"))
  tab.press("g")
  expect tab.texts(css(".seen h3")).has(oddity.title)
  expect tab.is_visible("Go again: {oddity.title}")
}

test "going to The Long Way Down stands back to show the whole drum, the first time and again" {
  set_time_limit(2m)
  tab = open_town()
  for invitation in ["Take me there", "Go again"] {
    expect tab.attribute("Look up", "aria-pressed") == "false"
    tab.press("g")
    tab.click("{invitation}: The Long Way Down")
    expect becomes_true(31s, () => tab.count(css(".journey")) == 0)
    expect tab.texts(css(".plaque h2")) == ["The Long Way Down"]
    expect tab.attribute("Look up", "aria-pressed") == "true"
    tab.press("u")
  }
}

test "the guidebook outlasts a reload, and is erased only after a yes" {
  tab = open_town()
  hold(tab, "right", 4s)
  tab.reload()
  expect tally(tab) == ["1/12"]
  tab.click("Guidebook")
  expect tab.texts(css(".seen h3")) == ["The Leaning Fountain"]
  expect tab.is_visible("In Tailors’ Block, on Orchard Row.")
  tab.click("Start a fresh guidebook")
  tab.click("Cancel")
  expect tally(tab) == ["1/12"]
  tab.click("Start a fresh guidebook")
  tab.click("Start fresh")
  tab.reload()
  expect tally(tab) == ["0/12"]
}

fn start_fresh(tab: BrowserTab) {
  tab.press("g")
  tab.click("Start a fresh guidebook")
  tab.click("Start fresh")
  tab.click("Close")
}

fn take_me_to(tab: BrowserTab, oddity: Oddity) {
  tab.press("g")
  tab.click("Take me there: {oddity.title}")
}

test "after a fresh start, the sight where she stands counts once she comes back or asks for it" {
  tab = open_town()
  hold(tab, "right", 4s)
  start_fresh(tab)
  wait(10s)
  expect tally(tab) == ["0/12"]
  hold(tab, "left", 4s)
  expect tab.texts(css(".doorstep small")) == ["2 Fountain Street"] and tally(tab) == ["0/12"]
  hold(tab, "right", 4s)
  expect tally(tab) == ["1/12"]
  start_fresh(tab)
  take_me_to(tab, :fountain)
  wait(250ms)
  expect tally(tab) == ["1/12"]
}

test "after a fresh start, The Straight Truth takes a new apple" {
  tab = open_town()
  tab.press("t")
  tab.press("v")
  wait(3s)
  expect tally(tab) == ["1/12"]
  start_fresh(tab)
  wait(5s)
  expect tally(tab) == ["0/12"]
  tab.press("t")
  wait(1s)
  expect tally(tab) == ["1/12"] and tab.is_visible("New in your guidebook: The Straight Truth")
}

// Looking about earns nothing, even if it shows her an old apple's line once more.
test "whatever she last earned, and whichever tab starts fresh, she has to earn it again" {
  set_time_limit(5m)
  (oddity, is_from_another_tab) = (each(Oddity.all), each(false, true))
  tab = open_town()
  take_me_to(tab, oddity)
  wait(2s)
  expect becomes_true(46s, () => tab.count(css(".journey")) == 0)
  expect has_saved(tab, oddity)
  start_fresh(if is_from_another_tab { open_town() } else { tab })
  for key in ["v", "v", "u", "p", "p"] {
    wait(1500ms)
    expect tally(tab) == ["0/12"]
    tab.press(key)
  }

  take_me_to(tab, oddity)
  expect becomes_true(46s, () => has_saved(tab, oddity))
}

fn has_saved(tab: BrowserTab, oddity: Oddity) -> Bool {
  (tab.stored(:local, "guidebook") else "").contains("\"{oddity.name}\"")
}

test "a lap or a trip to a house that's under way still counts after a fresh start" {
  oddity = each(Oddity.lap, Oddity.house_overhead)
  tab = open_town()
  take_me_to(tab, oddity)
  wait(10s)
  start_fresh(tab)
  expect tally(tab) == ["0/12"]
  expect becomes_true(36s, () => has_saved(tab, oddity))
}

test "two tabs that walk at the same time fill one guidebook" {
  (first, second) = (open_town(), open_town())
  first.key_down("right")
  second.key_down("left")
  wait(4s)
  expect tally(first) == ["2/12"] and tally(second) == ["2/12"]
}

test "a guidebook that can't be read starts empty, and one that can't be saved still works" {
  tab = open_town()
  tab.store(:local, "guidebook", each(`{"entries":["moon","moon"]}`, "nonsense"))
  tab.reload()
  expect tally(tab) == ["0/12"]
  tab.set_storage_full(true)
  hold(tab, "right", 4s)
  expect tally(tab) == ["1/12"]
  expect tab.count(css(".toast", text: "New in your guidebook: The Leaning Fountain")) <= 1
}

test "opening the guidebook lets go of a key that's held" {
  tab = open_town()
  tab.key_down("right")
  tab.press("g")
  wait(5s)
  tab.click("Close")
  expect tab.texts(css(".block")) == ["Bakers’ Block"]
}

test "an entry's sketches show the falls veering left in town, and going right from outside" {
  tab = open_town()
  hold(tab, "left", 4s)
  tab.press("g")
  expect tab.texts(css("figcaption")) == ["In town", "From outside"]
  curve = tab.attribute(css("figure:first-child polyline"), "points") else ""
  line = tab.attribute(css("figure:last-child polyline"), "points") else ""

  // By hand, it starts 37.30 m from the axis and ends 56.70 m from it, 0.292 radians behind.
  expect curve.contains("0.00,37.30 ") and curve.ends_with(" -16.33,54.29")
  expect line.contains("0.00,37.30 ") and line.ends_with(" 42.70,37.30")
}

test "the guidebook is all that's saved, so each visit starts at the inn" {
  tab = open_town()
  hold(tab, "right", 4s)
  tab.press("t")
  tab.press("v")
  tab.reload()
  expect tab.stored_keys(:local) == ["guidebook"] and tab.stored_keys(:session).is_empty()
  expect tab.texts(css(".doorstep small")) == ["2 Fountain Street"]
}

test "a new oddity is saved after those from earlier visits" {
  tab = open_town()
  tab.store(:local, "guidebook", `{"entries":["moon","hub"]}`)
  tab.reload()
  hold(tab, "right", 4s)
  expect tab.stored(:local, "guidebook") == `{"entries":["moon","hub","fountain"]}`
}
