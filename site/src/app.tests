// The page as a whole, and how it hears the keys.
import test_tabs
import ./testing/driver { open_town }
import ./testing/readings { is_on }

with test_tabs

test "a key that's held down does its thing once" {
  tab = open_town()
  tab.key_down("v")
  tab.key_repeat("v")
  tab.key_up("v")
  expect is_on(tab, "View from outside")
}

test "a session of random clicks and keys doesn't break the page" {
  set_time_limit(3m)
  open_town().run_random_steps(60)
}
