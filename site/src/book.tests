// The guidebook's pages, and the oddities that it leads her to.
import test_tabs { becomes_true, css, wait }
import ./testing/driver { do_her_part, hold, open_town, press_keys, rest_up_the_spoke, take_me_to }
import ./testing/readings { has_saved, is_on, journey, tally }

with test_tabs

test "the guidebook leads to each of its oddities, and collects it on arrival" {
  set_time_limit(3m)
  oddity = each(Oddity.all)
  tab = open_town()
  tab.click("Guidebook")
  expect tab.is_visible("You have seen 0 of its 14 oddities.") and tab.count(css(".seen")) == 0
  wait(500ms)
  tab.click("Take me there: {oddity.title}")
  do_her_part(tab, oddity)
  expect becomes_true(46s, () => tab.is_visible("New in your guidebook: {oddity.title}"))
  tab.press("g")
  expect tab.texts(css(".seen h3")).has(oddity.title)
  expect tab.is_visible("Go again: {oddity.title}")
}

test "going to The Long Way Down stands back to show the whole drum, the first time and again" {
  set_time_limit(2m)
  tab = open_town()
  for is_seen in [false, true] {
    expect not is_on(tab, "Look up")
    take_me_to(tab, :spiral, is_seen: is_seen)
    expect becomes_true(31s, () => tab.count(css(".journey")) == 0)
    expect tab.texts(css(".plaque h2")) == ["The Long Way Down"]
    expect is_on(tab, "Look up")
    tab.press("u")
  }
}

test "opening the guidebook lets go of a key that's held" {
  tab = open_town()
  tab.key_down("right")
  tab.press("g")
  wait(5s)
  tab.click("Close")
  expect tab.texts(css(".block")) == ["Bakers’ Block"]
}

test "an entry's sketches show the falls veering left in town, and going right from outside" {
  tab = open_town()
  hold(tab, "left", 4s)
  tab.press("g")
  expect tab.texts(css("figcaption")) == ["In town", "From outside"]
  curve = tab.attribute(css("figure:first-child polyline"), "points") else ""
  line = tab.attribute(css("figure:last-child polyline"), "points") else ""

  // By hand, it starts 37.30 m from the axis and ends 56.70 m from it, 0.292 radians behind.
  expect curve.contains("0.00,37.30 ") and curve.ends_with(" -16.33,54.29")
  expect line.contains("0.00,37.30 ") and line.ends_with(" 42.70,37.30")
}

test "an apple that's dropped in the air is collected as she lands, and a tossed one isn't" {
  key = each("d", "t")
  tab = open_town()
  tab.press("j")
  wait(1s)
  tab.press(key)
  always(() => tally(tab) == ["0/14"], () => wait(750ms))
  wait(250ms)
  expect has_saved(tab, :faithful_apple) == (key == "d")
  wait(250ms)
  expect tab.is_visible(
    "Your apple flew for 1.0 s and landed 3.6 m with the spin from where you let go."
  ) == (key == "d")
}

test "The Faithful Apple is offered only when a jump would be taken" {
  (key, time, is_offered) = each(
    ("r", 13_750ms, true),
    ("r", 14s, false),
    ("r", 15s, true),
    ("up", 3s, false),
    ("j", 1s, false),
  )
  tab = open_town()
  tab.press(key)
  wait(time)
  tab.press("escape")
  tab.press("g")
  expect tab.is_disabled("Take me there: The Faithful Apple") == not is_offered
}

// After the jump from the hub, her mark is 12 m from the far half's foot.
test "going to The Short Cut rides 30 m up the nearer half, and shows the whole drum" {
  (is_from_hub, keys, way) = each((false, "", 90), (true, "", 26), (true, "j", 42))
  tab = open_town()
  if is_from_hub { rest_up_the_spoke(tab, 56) }
  press_keys(tab, keys)
  take_me_to(tab, :short_cut)
  expect journey(tab) == ["To 30 m up the spoke · {way} m"]
  wait(15s)
  expect tab.texts(css(".block")) == ["30 m up the spoke"] and not has_saved(tab, :short_cut)
  expect is_on(tab, "Look up")
}

// She crosses Spiral Parade 9.9 m from the viewpoint of The Long Way Down.
test "a sight on a street that she only crosses counts at any frame rate, unless she skips" {
  set_time_limit(3m)
  (rate, does_skip) =
    each((8, false), (30, false), (50, false), (60, false), (120, false), (60, true))
  tab = open_town()
  tab.set_frame_rate(rate)
  press_keys(tab, "h s")
  take_me_to(tab, :moon)
  expect journey(tab) == ["To The Paper Moon · 120 m"]
  if does_skip { tab.press("s") } else { wait(16s) }
  tab.press("g")
  expect tab.count(css(".journey")) == 0
  expect tab.texts(css(".seen h3")).filter(title => title != "The Long Way Down")
    == ["The Paper Moon", "The House Overhead"]
  expect has_saved(tab, :spiral) == not does_skip
}
