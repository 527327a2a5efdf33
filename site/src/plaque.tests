// The card that tells of where she's standing.
import test_tabs { css }
import ./testing/driver { hold, open_town }

with test_tabs

test "walking up to a sight shows its story, and collects it just once" {
  tab = open_town()
  hold(tab, "left", 3750ms)
  expect tab.texts(css(".plaque h2")) == ["Slantwise Falls"]
  expect tab.has_text(css(".plaque p"), "spout is 20 m up")
  expect tab.has_text(css(".plaque p"), "lands 16.7 m against the spin.")
  expect tab.count(css(".toast")) == 1
  expect tab.is_visible("New in your guidebook: Slantwise Falls")
  hold(tab, "right", 10s)
  hold(tab, "left", 10s)
  expect tab.texts(css(".plaque h2")) == ["Slantwise Falls"]
  expect not tab.is_visible("New in your guidebook: Slantwise Falls")
}
