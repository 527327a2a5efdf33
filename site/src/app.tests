// The page as a whole, and how it hears the keys.
import test_tabs { css, wait }
import ./testing/driver { open_town, press_keys }
import ./testing/readings { is_on, report, seen }

with test_tabs

test "the first visit in README.md goes as it says" {
  tab = open_town()
  expect tab.has_text(css(".doorstep h2"), "The Halfway Inn")
  tab.press("t")
  wait(2500ms)
  expect report(tab)
    == ["Your apple flew for 2.3 s and landed 15.2 m with the spin from where you let go."]
  wait(each(0s, 15s))
  tab.press("v")
  wait(2s)
  expect tab.is_visible("New in your guidebook: The Straight Truth")
  press_keys(tab, "v h s")
  expect tab.texts(css(".doorstep small")) == ["20 Fountain Street"]
  expect seen(tab) == ["The House Overhead", "The Straight Truth"]
}

test "a key that's held down does its thing once" {
  tab = open_town()
  tab.key_down("v")
  tab.key_repeat("v")
  tab.key_up("v")
  expect is_on(tab, "View from outside")
}

test "a session of random clicks and keys doesn't break the page" {
  set_time_limit(3m)
  open_town().run_random_steps(60)
}
