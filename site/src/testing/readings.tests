// What the page's tests read from its panels and its guidebook. A panel that isn't showing gives an
// empty list.
import test_tabs { BrowserTab, css }
import ../rules/oddity { Oddity }

pub fn whereabouts(tab: BrowserTab) -> List<Text> { tab.texts(css(".street, .block, .weight")) }
pub fn journey(tab: BrowserTab) -> List<Text> { tab.texts(css(".journey p")) }
pub fn report(tab: BrowserTab) -> List<Text> { tab.texts(css(".report p")) }
pub fn tally(tab: BrowserTab) -> List<Text> { tab.texts(css(".tally")) }

// A switch says that it's off as well as on, so one that says neither fails the test.
pub fn is_on(tab: BrowserTab, switch: Str) -> Bool {
  pressed = tab.attribute(switch, "aria-pressed")
  expect pressed == "true" or pressed == "false"
  pressed == "true"
}

// The titles in the guidebook, which is opened to read them and then closed.
pub fn seen(tab: BrowserTab) -> List<Text> {
  tab.press("g")
  titles = tab.texts(css(".seen h3"))
  tab.press("escape")
  titles
}

pub fn has_saved(tab: BrowserTab, oddity: Oddity) -> Bool {
  (tab.stored(:local, "guidebook") else "").contains("\"{oddity.name}\"")
}
