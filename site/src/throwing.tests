// Dropping, tossing and aiming apples, and their reports.
import test_tabs { BrowserTab, becomes_true, css, open_blank_tab, wait }
import ./testing/driver { open_town }
import ./testing/readings { is_on, report }

with test_tabs

// By hand, the toss leaves at (23.46, 16) from 56 m below the axis, and meets the ground after
// 2.301 s, 1.229 radians on. The ground has turned 0.964, which leaves 15.2 m.
test "a dropped apple lands against the spin, and a tossed one with it" {
  tab = open_town()
  expect report(tab).is_empty()
  tab.click("Drop an apple")
  expect report(tab) == ["Your apple is in the air."]
  wait(1s)
  expect report(tab)
    == ["Your apple flew for 0.5 s and landed 19 cm against the spin from where you let go."]
  tab.press("t")
  wait(3s)
  expect report(tab)
    == ["Your apple flew for 2.3 s and landed 15.2 m with the spin from where you let go."]
  wait(20s)
  expect report(tab).is_empty()
}

test "an apple that's dropped on the move is measured from where she let go" {
  tab = open_town()
  tab.key_down("right")
  tab.press("d")
  wait(1s)
  expect report(tab)
    == ["Your apple flew for 0.4 s and landed 3.0 m with the spin from where you let go."]
}

// By hand, from 2 m below the axis it takes √(57.296² - 2²) / (0.41888 × 2), or 68.35 seconds.
test "an apple that's dropped high up a spoke says how long its flight is, all the way down" {
  tab = open_town()
  tab.press("r")
  wait(14_250ms)
  tab.press("escape")
  expect tab.texts(css(".block")) == ["54 m up the spoke"]
  tab.press("d")
  expect report(tab) == ["Your apple is in the air, on a flight of 68 s."]
  wait(65s)
  expect report(tab) == ["Your apple is in the air, on a flight of 68 s."]
}

test "there's no throwing in a lane" {
  tab = open_town()
  tab.press("up")
  wait(3s)
  expect tab.is_disabled("Drop an apple")
  tab.press("t")
  expect report(tab).is_empty()
}

// A drag of 128 pixels is 16 meters a second, which is the same as a toss.
test "a drag throws an apple when it's let go, and doesn't send her anywhere" {
  tab = open_town()
  tab.point_at(css("canvas"), 500.0, 400.0)
  tab.pointer_down()
  tab.point_at(css("canvas"), 520.0, 350.0)
  tab.point_at(css("canvas"), 500.0, 272.0)
  expect report(tab).is_empty()
  tab.pointer_up()
  expect tab.count(css(".journey")) == 0
  wait(3s)
  expect report(tab)
    == ["Your apple flew for 2.3 s and landed 15.2 m with the spin from where you let go."]
}

// Each press adds 2 meters a second, so eight of them upward are the same as a toss.
test "a throw can be aimed with the keyboard alone" {
  tab = open_town()
  tab.press("shift+right")
  for _ in 0..8 { tab.press("shift+up") }
  tab.press("shift+left")
  expect report(tab).is_empty() and tab.count(css(".journey")) == 0
  tab.press("a")
  wait(3s)
  expect report(tab)
    == ["Your apple flew for 2.3 s and landed 15.2 m with the spin from where you let go."]
}

test "a key that's held aims no farther than the hardest throw, and doesn't walk" {
  tab = open_town()
  tab.key_down("shift")
  tab.key_down("left")
  for _ in 0..40 { tab.key_repeat("left") }
  expect tab.texts(css(".weight")) == ["100% of your weight"]
  tab.key_up("left")
  tab.key_up("shift")
  for _ in 0..16 { tab.press("shift+right") }
  for _ in 0..8 { tab.press("shift+up") }
  tab.press("a")
  wait(3s)
  expect report(tab)
    == ["Your apple flew for 2.3 s and landed 15.2 m with the spin from where you let go."]
}

test "Escape calls off a throw that the keys have aimed, and a right click doesn't let it go" {
  tab = open_town()
  tab.press("shift+up")
  tab.right_click(css("canvas"))
  tab.press("escape")
  tab.press("a")
  expect report(tab).is_empty()
}

// A press is worth 16 pixels of drag. The last two are more than the hardest throw. The second
// leaves at (5.46, 6) meters a second, and by hand its flight takes 10.4 s.
test "the keys make the same throw as a drag, whichever way it goes" {
  set_time_limit(3m)
  (across, up) = each((5, 0), (-9, 3), (4, -2), (-1, 13), (-20, 0), (0, 20))
  in_the_air = "Your apple is in the air{if across == -9 { ", on a flight of 10 s" } else { "" }}."
  tab = open_town()
  for _ in 0..across.abs() {
    tab.press(if across > 0 { "shift+right" } else { "shift+left" })
  }

  for _ in 0..up.abs() {
    tab.press(if up > 0 { "shift+up" } else { "shift+down" })
  }

  tab.press("a")
  by_keys = report_on_landing(tab, in_the_air)
  tab.point_at(css("canvas"), 700.0, 400.0)
  tab.pointer_down()
  tab.point_at(css("canvas"), 700.0 + 16.0 * F64(across), 400.0 - 16.0 * F64(up))
  tab.pointer_up()
  expect report_on_landing(tab, in_the_air) == by_keys
}

fn report_on_landing(tab: BrowserTab, in_the_air: Text) -> List<Text> {
  expect report(tab) == [in_the_air]
  expect becomes_true(15s, () => tab.has_text(css(".report p"), "landed"))
  report(tab)
}

test "a drag that was called off throws nothing when it's let go, and the next one throws" {
  set_time_limit(2m)
  (key, last_height) = (each("g", "?"), each(300.0, 299.0, 100.0))
  tab = open_town()
  tab.point_at(css("canvas"), 500.0, 400.0)
  tab.pointer_down()
  tab.point_at(css("canvas"), 500.0, 300.0)
  tab.press(key)
  tab.press("escape")
  tab.point_at(css("canvas"), 500.0, last_height)
  tab.pointer_up()
  expect report(tab).is_empty() and tab.count(css(".journey")) == 0
  tab.pointer_down()
  tab.point_at(css("canvas"), 500.0, last_height - 50.0)
  tab.pointer_up()
  expect report(tab) == ["Your apple is in the air."]
}

test "a touch that's canceled throws nothing, and nor does a pinch, which zooms" {
  tab = open_blank_tab()
  tab.add_touch_screen()
  tab.visit("/")
  tab.finger_down(css("canvas"), 400.0, 300.0)
  tab.finger_move(css("canvas"), 400.0, 200.0)
  tab.cancel_touch()
  tab.finger_down(css("canvas"), 400.0, 300.0)
  tab.finger_move(css("canvas"), 350.0, 300.0)
  tab.finger_down(css("canvas"), 750.0, 300.0, finger: 2)
  tab.finger_move(css("canvas"), 450.0, 300.0, finger: 2)
  tab.finger_up(finger: 2)
  tab.finger_move(css("canvas"), 350.0, 200.0)
  tab.finger_up()
  expect report(tab).is_empty() and tab.count(css(".journey")) == 0
  expect is_on(tab, "Look up")
}
