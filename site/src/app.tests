import test_tabs { BrowserTab, becomes_true, css, open_blank_tab, wait }
import ./testing/driver { click_town, hold, open_town, open_window }
import ./testing/readings { is_on, journey, report }

with test_tabs

test "she walks while an arrow key is held, over the seam too, and stops when it's let go" {
  tab = open_town()
  expect tab.texts(css(".block")) == ["Bakers’ Block"]
  hold(tab, "right", 4s)
  wait(5s)
  expect tab.texts(css(".block")) == ["Coopers’ Block"]
  hold(tab, "left", 8s)
  expect tab.texts(css(".block")) == ["Weavers’ Block"]
}

test "she takes a lane to the next street, and can't go past the first" {
  tab = open_town()
  expect tab.is_disabled("Previous street, or lift down")
  tab.press("up")
  expect journey(tab) == ["To Orchard Row · 45 m"]
  wait(6s)
  expect tab.texts(css(".street")) == ["Orchard Row"] and tab.count(css(".journey")) == 0
  tab.click("Previous street, or lift down")
  wait(4s)
  expect tab.texts(css(".street")) == ["Fountain Street"]
}

test "she grows lighter up a spoke, floats at the hub, and comes down on the far side" {
  tab = open_town()
  tab.click("Ride a spoke")
  expect journey(tab) == ["To the hub · 116 m"]
  expect tab.texts(css(".weight")) == ["178% of your weight"]
  wait(11s)
  tab.click("Stop")
  wait(2s)
  expect tab.texts(css(".block")) == ["28 m up the spoke"]
  expect tab.texts(css(".weight")) == ["50% of your weight"]
  tab.press("up")
  wait(4s)
  expect tab.texts(css(".block")) == ["At the hub"] and tab.texts(css(".weight")) == ["Weightless"]
  tab.click("Come down the far side")
  wait(8s)
  expect tab.texts(css(".block")) == ["Potters’ Block"]
  expect tab.texts(css(".weight")) == ["100% of your weight"]
}

test "from high up a spoke, she goes through the hub to the house overhead, and collects both" {
  tab = open_town()
  tab.press("r")
  wait(13_750ms)
  tab.press("escape")
  expect tab.texts(css(".block")) == ["50 m up the spoke"]
  tab.click("Spot a house")
  expect journey(tab) == ["To 25 Fountain Street · 70 m"]
  always(() => tab.count(css(".plaque")) == 0, () => wait(750ms))
  expect journey(tab) == ["To 25 Fountain Street · 64 m"]
  wait(8_500ms)
  expect tab.texts(css(".doorstep small")) == ["25 Fountain Street"]
  tab.press("g")
  expect tab.texts(css(".seen h3"))
    == ["The Leaning Fountain", "The Still Center", "The House Overhead"]
}

test "a walk button works while it's held, even if the pointer slips off it" {
  tab = open_town()
  tab.hover("Walk against the spin")
  tab.pointer_down()
  wait(1s)
  tab.point_at(css("canvas"), 300.0, 300.0)
  expect tab.texts(css(".weight")) == ["44% of your weight"]
  tab.pointer_up()
  expect tab.texts(css(".weight")) == ["100% of your weight"]
}

test "with both arrows down the later one wins, and then the other takes over" {
  tab = open_town()
  tab.key_down("right")
  tab.key_down("left")
  expect tab.texts(css(".weight")) == ["44% of your weight"]
  tab.key_up("left")
  wait(500ms)
  expect tab.texts(css(".weight")) == ["178% of your weight"]
}

test "a pause holds her where she is, until she's sent somewhere" {
  tab = open_town()
  tab.click("Ride a spoke")
  wait(1s)
  tab.click("Pause")
  wait(5s)
  expect journey(tab) == ["To the hub · 108 m"]
  tab.click("Ride a spoke")
  wait(1s)
  expect journey(tab) == ["To the hub · 100 m"]
}

test "the town starts paused for someone who has asked for less motion" {
  tab = open_blank_tab()
  is_reduced = each(false, true)
  tab.set_reduced_motion(is_reduced)
  tab.visit("/")
  expect is_on(tab, "Pause") == is_reduced
}

test "walking, throwing or jumping ends a pause" {
  tab = open_town()
  tab.press("p")
  expect is_on(tab, "Pause")
  tab.press(each("left", "right", "up", "h", "l", "d", "t", "j"))
  expect not is_on(tab, "Pause")
}

// By hand, the toss leaves at (23.46, 16) from 56 m below the axis, and meets the ground after
// 2.301 s, 1.229 radians on. The ground has turned 0.964, which leaves 15.2 m.
test "a dropped apple lands against the spin, and a tossed one with it" {
  tab = open_town()
  expect report(tab).is_empty()
  tab.click("Drop an apple")
  expect report(tab) == ["Your apple is in the air."]
  wait(1s)
  expect report(tab)
    == ["Your apple flew for 0.5 s and landed 19 cm against the spin from where you let go."]
  tab.press("t")
  wait(3s)
  expect report(tab)
    == ["Your apple flew for 2.3 s and landed 15.2 m with the spin from where you let go."]
  wait(20s)
  expect report(tab).is_empty()
}

test "an apple that's dropped on the move is measured from where she let go" {
  tab = open_town()
  tab.key_down("right")
  tab.press("d")
  wait(1s)
  expect report(tab)
    == ["Your apple flew for 0.4 s and landed 3.0 m with the spin from where you let go."]
}

// By hand, from 2 m below the axis it takes √(57.296² - 2²) / (0.41888 × 2), or 68.35 seconds.
test "an apple that's dropped high up a spoke says how long its flight is, all the way down" {
  tab = open_town()
  tab.press("r")
  wait(14_250ms)
  tab.press("escape")
  expect tab.texts(css(".block")) == ["54 m up the spoke"]
  tab.press("d")
  expect report(tab) == ["Your apple is in the air, on a flight of 68 s."]
  wait(65s)
  expect report(tab) == ["Your apple is in the air, on a flight of 68 s."]
}

test "there's no throwing in a lane" {
  tab = open_town()
  tab.press("up")
  wait(3s)
  expect tab.is_disabled("Drop an apple")
  tab.press("t")
  expect report(tab).is_empty()
}

test "she spots the house straight overhead, and walks half a lap to its door" {
  tab = open_town()
  expect tab.texts(css(".doorstep small")) == ["2 Fountain Street"]
  tab.click("Spot a house")
  expect journey(tab) == ["To 20 Fountain Street · 180 m"]
  expect tab.count(css(".doorstep")) == 0
  wait(23s)
  expect tab.texts(css(".doorstep small")) == ["20 Fountain Street"]
  expect tab.count(css(".sought")) == 0
}

test "a house stays pinned if she's interrupted, until she goes on or forgets it" {
  tab = open_town()
  tab.click("Spot a house")
  wait(5s)
  hold(tab, "left", 1s)
  tab.click("On to 20 Fountain Street")
  expect journey(tab) == ["To 20 Fountain Street · 148 m"]
  tab.press("escape")
  tab.click("Forget that house")
  expect tab.count(css(".sought")) == 0 and tab.count(css(".journey")) == 0
}

test "a lap passes every block once, and ends at the same door" {
  tab = open_town()
  tab.click("Walk a lap")
  var passed = List<Text>()
  for i in 1..=12 {
    wait(3750ms)
    passed.append(tab.texts(css(".block")))
    expect tab.count(css(".blocks .entered")) == i
    if i == 4 { expect journey(tab) == ["4 of 12 blocks · 240 m"] }
  }

  expect passed.map(name => name.replace("’ Block", "")).join(" ")
    == "Coopers Dyers Farriers Glaziers Hatters Joiners Masons Potters Ropers Tailors Weavers Bakers"
  wait(1s)
  expect tab.texts(css(".lap-done")) == ["One lap: all 12 blocks, and back where you began."]
  expect tab.texts(css(".doorstep small")) == ["2 Fountain Street"]
}

test "the blocks that she has passed are cleared when she takes a lane" {
  tab = open_town()
  hold(tab, "left", 7500ms)
  expect tab.count(css(".blocks .entered")) == 2
  expect tab.count(css(".blocks .entered:nth-child(n + 11)")) == 2
  expect tab.count(css(".blocks .here:nth-child(11)")) == 1
  tab.press("up")
  wait(7s)
  expect tab.texts(css(".street")) == ["Orchard Row"] and tab.count(css(".blocks .entered")) == 0
}

test "a click on a house that's overhead sends her there" {
  tab = open_window(1280, 800)
  click_town(tab, 640.0, 125.0)
  expect journey(tab) == ["To 20 Meadow End · 300 m"]
}

// Her spoke runs up the middle of the window, and the hub is about 300 pixels from the top.
test "a click on her spoke takes her on up, even if it's beyond the hub" {
  set_time_limit(2m)
  tab = open_town()
  tab.press("r")
  wait(13s)
  tab.press("escape")
  tab.resize(1280, 800)
  wait(1s)
  expect tab.texts(css(".block")) == ["44 m up the spoke"]
  click_town(tab, 640.0, 200.0)
  expect journey(tab) == ["To the hub · 12 m"]
}

// A drag of 128 pixels is 16 meters a second, which is the same as a toss.
test "a drag throws an apple when it's let go, and doesn't send her anywhere" {
  tab = open_town()
  tab.point_at(css("canvas"), 500.0, 400.0)
  tab.pointer_down()
  tab.point_at(css("canvas"), 520.0, 350.0)
  tab.point_at(css("canvas"), 500.0, 272.0)
  expect report(tab).is_empty()
  tab.pointer_up()
  expect tab.count(css(".journey")) == 0
  wait(3s)
  expect report(tab)
    == ["Your apple flew for 2.3 s and landed 15.2 m with the spin from where you let go."]
}

// Each press adds 2 meters a second, so eight of them upward are the same as a toss.
test "a throw can be aimed with the keyboard alone" {
  tab = open_town()
  tab.press("shift+right")
  for _ in 0..8 { tab.press("shift+up") }
  tab.press("shift+left")
  expect report(tab).is_empty() and tab.count(css(".journey")) == 0
  tab.press("a")
  wait(3s)
  expect report(tab)
    == ["Your apple flew for 2.3 s and landed 15.2 m with the spin from where you let go."]
}

test "a key that's held aims no farther than the hardest throw, and doesn't walk" {
  tab = open_town()
  tab.key_down("shift")
  tab.key_down("left")
  for _ in 0..40 { tab.key_repeat("left") }
  expect tab.texts(css(".weight")) == ["100% of your weight"]
  tab.key_up("left")
  tab.key_up("shift")
  for _ in 0..16 { tab.press("shift+right") }
  for _ in 0..8 { tab.press("shift+up") }
  tab.press("a")
  wait(3s)
  expect report(tab)
    == ["Your apple flew for 2.3 s and landed 15.2 m with the spin from where you let go."]
}

test "Escape calls off a throw that the keys have aimed, and a right click doesn't let it go" {
  tab = open_town()
  tab.press("shift+up")
  tab.right_click(css("canvas"))
  tab.press("escape")
  tab.press("a")
  expect report(tab).is_empty()
}

// A press is worth 16 pixels of drag. The last two are more than the hardest throw. The second
// leaves at (5.46, 6) meters a second, and by hand its flight takes 10.4 s.
test "the keys make the same throw as a drag, whichever way it goes" {
  set_time_limit(3m)
  (across, up) = each((5, 0), (-9, 3), (4, -2), (-1, 13), (-20, 0), (0, 20))
  in_the_air = "Your apple is in the air{if across == -9 { ", on a flight of 10 s" } else { "" }}."
  tab = open_town()
  for _ in 0..across.abs() {
    tab.press(if across > 0 { "shift+right" } else { "shift+left" })
  }

  for _ in 0..up.abs() {
    tab.press(if up > 0 { "shift+up" } else { "shift+down" })
  }

  tab.press("a")
  by_keys = report_on_landing(tab, in_the_air)
  tab.point_at(css("canvas"), 700.0, 400.0)
  tab.pointer_down()
  tab.point_at(css("canvas"), 700.0 + 16.0 * F64(across), 400.0 - 16.0 * F64(up))
  tab.pointer_up()
  expect report_on_landing(tab, in_the_air) == by_keys
}

fn report_on_landing(tab: BrowserTab, in_the_air: Text) -> List<Text> {
  expect report(tab) == [in_the_air]
  expect becomes_true(15s, () => tab.has_text(css(".apple-report p"), "landed"))
  report(tab)
}

test "a drag that was called off throws nothing when it's let go, and the next one throws" {
  set_time_limit(2m)
  (key, last_height) = (each("g", "?"), each(300.0, 299.0, 100.0))
  tab = open_town()
  tab.point_at(css("canvas"), 500.0, 400.0)
  tab.pointer_down()
  tab.point_at(css("canvas"), 500.0, 300.0)
  tab.press(key)
  tab.press("escape")
  tab.point_at(css("canvas"), 500.0, last_height)
  tab.pointer_up()
  expect report(tab).is_empty() and tab.count(css(".journey")) == 0
  tab.pointer_down()
  tab.point_at(css("canvas"), 500.0, last_height - 50.0)
  tab.pointer_up()
  expect report(tab) == ["Your apple is in the air."]
}

test "a touch that's canceled throws nothing, and nor does a pinch, which zooms" {
  tab = open_blank_tab()
  tab.add_touch_screen()
  tab.visit("/")
  tab.finger_down(css("canvas"), 400.0, 300.0)
  tab.finger_move(css("canvas"), 400.0, 200.0)
  tab.cancel_touch()
  tab.finger_down(css("canvas"), 400.0, 300.0)
  tab.finger_move(css("canvas"), 350.0, 300.0)
  tab.finger_down(css("canvas"), 750.0, 300.0, finger: 2)
  tab.finger_move(css("canvas"), 450.0, 300.0, finger: 2)
  tab.finger_up(finger: 2)
  tab.finger_move(css("canvas"), 350.0, 200.0)
  tab.finger_up()
  expect report(tab).is_empty() and tab.count(css(".journey")) == 0
  expect is_on(tab, "Look up")
}

test "walking up to a sight shows its story, and collects it just once" {
  tab = open_town()
  hold(tab, "left", 3750ms)
  expect tab.texts(css(".plaque h2")) == ["Slantwise Falls"]
  expect tab.has_text(css(".plaque p"), "spout is 20 m up")
  expect tab.has_text(css(".plaque p"), "lands 16.7 m against the spin.")
  expect tab.count(css(".toast")) == 1
  expect tab.is_visible("New in your guidebook: Slantwise Falls")
  hold(tab, "right", 10s)
  hold(tab, "left", 10s)
  expect tab.texts(css(".plaque h2")) == ["Slantwise Falls"]
  expect not tab.is_visible("New in your guidebook: Slantwise Falls")
}

test "the help lists the keys, which do nothing while it's open" {
  tab = open_town()
  tab.press("?")
  expect tab.has_text(css("dl.shortcuts"), "Drop an apple")
  tab.press("d")
  tab.press("escape")
  expect tab.count(css("dialog")) == 0 and report(tab).is_empty()
  tab.press("d")
  expect report(tab).size == 1
}

test "the help lists every key in a window of any size" {
  (width, height) = each((360, 640), (640, 400), (1280, 800))
  tab = open_town()
  tab.resize(width, height)
  tab.press("?")
  for command in commands.Command.all { expect tab.is_visible(css("dt, dd", text: command.label)) }
  expect not tab.overflows_horizontally(css("dialog"))
}

test "the controls fit the window, and don't cover each other" {
  (width, height) = each((360, 700), (667, 375), (844, 390), (768, 1024), (1121, 700))
  tab = open_town()
  tab.resize(width, height)
  panels = tab.bounding_boxes(css(".panel"))
  expect panels.size == 4
  for i, box in panels {
    expect box.x >= 0.0 and box.x + box.width <= F64(width) and box.y + box.height <= F64(height)
    expect not panels[..i].any(other => other.overlaps(box))
  }

  expect not tab.overflows_horizontally(css(".toolbar"))
}

test "the news of an oddity covers no button, with every panel showing" {
  set_time_limit(2m)
  (width, height) = each((360, 640), (667, 375), (844, 390), (768, 1024), (1121, 700))
  tab = open_town()
  tab.press("h")
  hold(tab, "left", 3s)
  tab.press("d")
  tab.press("l")
  tab.resize(width, height)
  wait(1s)
  expect tab.count(css(".notices .panel")) == 4
  toast = tab.bounding_box(css(".toast"))
  expect toast.x >= 0.0 and toast.x + toast.width <= F64(width)
  expect not tab.bounding_boxes(css(".panel button")).any(button => button.overlaps(toast))
}

test "a session of random clicks and keys doesn't break the page" {
  set_time_limit(3m)
  open_town().run_random_steps(60)
}

test "a key that's held down does its thing once" {
  tab = open_town()
  tab.key_down("v")
  tab.key_repeat("v")
  tab.key_up("v")
  expect is_on(tab, "View from outside")
}

test "a walk button that's pressed by the keyboard takes her a few paces" {
  tab = open_town()
  tab.press_in("Walk with the spin", "enter")
  wait(2s)
  expect tab.texts(css(".doorstep small")) == ["3 Fountain Street"]
}
