// Looking up, zooming and watching from outside.
import test_tabs { css, wait }
import ./testing/driver { open_window }
import ./testing/readings { is_on }

with test_tabs

test "looking up from outside brings her back inside" {
  tab = open_window(1280, 800)
  tab.press("v")
  wait(2s)
  tab.press("u")
  expect not is_on(tab, "View from outside") and is_on(tab, "Look up")
}

test "the wheel stands back until she's looking up, but does nothing from outside" {
  is_outside = each(false, true)
  tab = open_window(1280, 800)
  if is_outside { tab.press("v") }
  for _ in 0..3 { tab.scroll_by(css("canvas"), 0.0, 2000.0) }
  if is_outside { tab.press("v") }
  expect is_on(tab, "Look up") == not is_outside
}
