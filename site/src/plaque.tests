// The card that tells of where she's standing.
import test_tabs { css }
import ./testing/driver { hold, open_town, open_window }

with test_tabs

test "walking up to a sight shows its story, and collects it just once" {
  tab = open_town()
  hold(tab, "left", 3750ms)
  expect tab.texts(css(".plaque h2")) == ["Slantwise Falls"]
  expect tab.has_text(css(".plaque p"), "spout is 20 m up")
  expect tab.has_text(css(".plaque p"), "lands 16.7 m against the spin.")
  expect tab.count(css(".toast")) == 1
  expect tab.is_visible("New in your guidebook: Slantwise Falls")
  hold(tab, "right", 10s)
  hold(tab, "left", 10s)
  expect tab.texts(css(".plaque h2")) == ["Slantwise Falls"]
  expect not tab.is_visible("New in your guidebook: Slantwise Falls")
}

test "the card at a door gives the house's name, its address and what's said there" {
  tab = open_window(1280, 800)
  expect tab.texts(css(".doorstep h2")) == ["The Halfway Inn 2 Fountain Street"]
  expect tab.texts(css(".doorstep p"))[0].starts_with("“Welcome to the drum!")
  hold(tab, "left", 1s)
  expect tab.texts(css(".doorstep h2")) == ["Plum Cottage 1 Fountain Street"]
  expect tab.texts(css(".doorstep p"))
    == ["“From the bath I can see my sister’s roof. She has a slate loose.”"]
}
