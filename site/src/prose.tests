import test_tabs { BrowserTab, css, wait }
import ./testing/driver { open_town, press_keys, take_me_to }

with test_tabs

// A line is under 20 pixels high, and two are over 28.
fn expect_unbroken(tab: BrowserTab, panel: Str, wanted: List<Text>) {
  measures = css("{panel} .measure")
  for (width, height) in [(1280, 800), (390, 800), (667, 375)] {
    tab.resize(width, height)
    expect tab.texts(measures) == wanted
    expect tab.bounding_boxes(measures).all(box => box.height < 20.0)
  }
}

test "after a toss at the inn, each number in the report is on the same line as its unit" {
  set_time_limit(2m)
  tab = open_town()
  tab.press("t")
  wait(1s)
  press_keys(tab, "h s")
  wait(1500ms)
  expect_unbroken(tab, ".report", ["2.3 s", "15.2 m"])
}

// The sight is 47 m round Orchard Row, whose spoke has a foot at 105 m.
test "in a journey and on a plaque, each number is on the same line as its unit" {
  set_time_limit(2m)
  tab = open_town()
  take_me_to(tab, :windfalls)
  tab.press("s")
  take_me_to(tab, :short_cut)
  expect_unbroken(tab, ".plaque", ["12 m,", "6.2 m"])
  expect_unbroken(tab, ".journey", ["30 m", "88 m"])
}
