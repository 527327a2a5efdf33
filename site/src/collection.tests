// The guidebook that's saved in the browser.
import test_tabs { BrowserTab, css, wait }
import ./testing/driver { hold, open_town, open_window, press_keys }
import ./testing/readings { tally }

with test_tabs

const readme: Str = embed "../../README.md"

// Stet draws the warning that a save has failed, so its words are nowhere in this program.
fn warnings(tab: BrowserTab) -> List<Text> { tab.texts(css("[role=alert] span")) }

test "the guidebook outlasts a reload, and is erased only after a yes" {
  tab = open_town()
  hold(tab, "right", 4s)
  tab.reload()
  expect tally(tab) == ["1/14"]
  tab.click("Guidebook")
  expect tab.texts(css(".seen h3")) == ["The Leaning Fountain"]
  expect tab.is_visible("In Tailors’ Block, on Orchard Row.")
  tab.click("Start a fresh guidebook")
  tab.click("Cancel")
  expect tally(tab) == ["1/14"]
  tab.click("Start a fresh guidebook")
  tab.click("Start fresh")
  tab.reload()
  expect tally(tab) == ["0/14"]
}

test "the guidebook is all that's saved, so each visit starts at the inn" {
  tab = open_town()
  hold(tab, "right", 4s)
  tab.press("t")
  tab.press("v")
  tab.reload()
  expect tab.stored_keys(:local) == ["guidebook"] and tab.stored_keys(:session).is_empty()
  expect tab.texts(css(".doorstep small")) == ["2 Fountain Street"]
}

test "a new oddity is saved after those from earlier visits" {
  tab = open_town()
  tab.store(:local, "guidebook", `{"entries":["moon","hub"]}`)
  tab.reload()
  hold(tab, "right", 4s)
  expect tab.stored(:local, "guidebook") == `{"entries":["moon","hub","fountain"]}`
}

test "a guidebook that was saved with the first twelve oddities keeps them all" {
  tab = open_town()
  tab.store(
    :local,
    "guidebook",
    `{"entries":["fountain","falls","windfalls","swings","spiral","ball_game",`
      + `"moon","boomerang","hub","house_overhead","lap","straight_line"]}`,
  )
  tab.reload()
  tab.press("g")
  expect tab.is_visible("You have seen 12 of its 14 oddities.") and tab.count(css(".seen")) == 12
  expect tab.texts(css("li:not(.seen) h3")) == ["The Faithful Apple", "The Short Cut"]
}

test "two tabs that walk at the same time fill one guidebook" {
  (first, second) = (open_town(), open_town())
  first.key_down("right")
  second.key_down("left")
  wait(4s)
  expect tally(first) == ["2/14"] and tally(second) == ["2/14"]
}

test "a guidebook that can't be read starts empty, and one that can't be saved still works" {
  tab = open_town()
  tab.store(:local, "guidebook", each(`{"entries":["moon","moon"]}`, "nonsense"))
  tab.reload()
  expect tally(tab) == ["0/14"]
  tab.set_storage_full(true)
  hold(tab, "right", 4s)
  expect tally(tab) == ["1/14"]
  expect tab.count(css(".toast", text: "New in your guidebook: The Leaning Fountain")) <= 1
}

test "collecting keeps the saved count of fresh starts" {
  tab = open_window(1280, 800)
  tab.store(:local, "guidebook", `{"entries":["moon"],"fresh_starts":3}`)
  tab.reload()
  press_keys(tab, "r s")
  expect tab.stored(:local, "guidebook") == `{"entries":["moon","hub"],"fresh_starts":3}`
}

test "README.md quotes the warning that the page gives when it can't save" {
  tab = open_town()
  tab.set_storage_full(true)
  press_keys(tab, "h s")
  [warning] = warnings(tab) else panic("there should be just one warning")
  is_quoted = readme.words().list().join(" ").contains("\"{warning}\"")
  expect is_quoted
}
