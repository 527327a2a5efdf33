// The guidebook that's saved in the browser.
import test_tabs { BrowserTab, css, wait }
import ./rules/oddity { Oddity }
import ./testing/driver { hold, open_town, open_window, press_keys, start_fresh }
import ./testing/readings { seen, tally }

with test_tabs

const readme: Str = embed "../../README.md"

// Stet's storage.slot gives this warning, so its words are nowhere in the page's own code.
const save_warning = "Your changes couldn't be saved on this device."

fn warnings(tab: BrowserTab) -> List<Text> { tab.texts(css("[role=alert] span")) }

test "the guidebook outlasts a reload, and is erased only after a yes" {
  tab = open_town()
  hold(tab, "right", 4s)
  tab.reload()
  expect tally(tab) == ["1/14"]
  tab.click("Guidebook")
  expect tab.texts(css(".seen h3")) == ["The Leaning Fountain"]
  expect tab.is_visible("In Tailors’ Block, on Orchard Row.")
  tab.click("Start a fresh guidebook")
  tab.click("Cancel")
  expect tally(tab) == ["1/14"]
  tab.click("Start a fresh guidebook")
  tab.click("Start fresh")
  tab.reload()
  expect tally(tab) == ["0/14"]
}

test "the guidebook is all that's saved, so each visit starts at the inn" {
  tab = open_town()
  hold(tab, "right", 4s)
  tab.press("t")
  tab.press("v")
  tab.reload()
  expect tab.stored_keys(:local) == ["guidebook"] and tab.stored_keys(:session).is_empty()
  expect tab.texts(css(".doorstep small")) == ["2 Fountain Street"]
}

test "a new oddity is saved after those from earlier visits" {
  tab = open_town()
  tab.store(:local, "guidebook", `{"entries":["moon","hub"]}`)
  tab.reload()
  hold(tab, "right", 4s)
  expect tab.stored(:local, "guidebook") == `{"entries":["moon","hub","fountain"]}`
}

test "a guidebook that was saved with the first twelve oddities keeps them all" {
  tab = open_town()
  tab.store(
    :local,
    "guidebook",
    `{"entries":["fountain","falls","windfalls","swings","spiral","ball_game",`
      + `"moon","boomerang","hub","house_overhead","lap","straight_line"]}`,
  )
  tab.reload()
  tab.press("g")
  expect tab.is_visible("You have seen 12 of its 14 oddities.") and tab.count(css(".seen")) == 12
  expect tab.texts(css("li:not(.seen) h3")) == ["The Faithful Apple", "The Short Cut"]
}

test "two tabs that walk at the same time fill one guidebook" {
  (first, second) = (open_town(), open_town())
  first.key_down("right")
  second.key_down("left")
  wait(4s)
  expect tally(first) == ["2/14"] and tally(second) == ["2/14"]
}

test "a guidebook that can't be read starts empty, and one that can't be saved still works" {
  tab = open_town()
  tab.store(:local, "guidebook", each(`{"entries":["moon","moon"]}`, "nonsense"))
  tab.reload()
  expect tally(tab) == ["0/14"]
  tab.set_storage_full(true)
  hold(tab, "right", 4s)
  expect tally(tab) == ["1/14"]
  expect tab.count(css(".toast", text: "New in your guidebook: The Leaning Fountain")) <= 1
}

test "collecting keeps the saved count of fresh starts" {
  tab = open_window(1280, 800)
  tab.store(:local, "guidebook", `{"entries":["moon"],"fresh_starts":3}`)
  tab.reload()
  press_keys(tab, "r s")
  expect tab.stored(:local, "guidebook") == `{"entries":["moon","hub"],"fresh_starts":3}`
}

test "with storage that works, there's no warning, and the next visit has what she earned" {
  tab = open_window(1280, 800)
  press_keys(tab, "h s")
  expect tally(tab) == ["1/14"] and warnings(tab).is_empty()
  tab.reload()
  expect tally(tab) == ["1/14"]
}

test "with storage full, she's warned once, and what she earns lasts only for this visit" {
  tab = open_window(1280, 800)
  tab.set_storage_full(true)
  tab.reload()
  wait(1s)
  expect tally(tab) == ["0/14"] and warnings(tab).is_empty()
  press_keys(tab, "h s")
  expect tally(tab) == ["1/14"] and warnings(tab) == [save_warning]
  expect tab.is_visible("New in your guidebook: The House Overhead")
  expect tab.count(css(".toast")) == 1
  wait(15s)
  expect warnings(tab) == [save_warning]
  tab.click("Dismiss")
  press_keys(tab, "r s")
  expect tally(tab) == ["2/14"] and warnings(tab).is_empty()
  expect tab.is_visible("New in your guidebook: The Still Center")
  tab.reload()
  expect tally(tab) == ["0/14"]
}

type Afterward = carry_on | dismiss | reload

// She earns one oddity in each round.
data Round { is_storage_full: Bool, afterward: Afterward }

fn any_round() -> Round {
  Round { is_storage_full: each(false, true), afterward: each(Afterward.all) }
}

// The last round shows whether the first two have left the page ready to warn her.
test "however storage fills and frees up, the warning and the next visit go by what was saved" {
  set_time_limit(3m)
  rounds = [any_round(), any_round(), Round { is_storage_full: true, afterward: :reload }]
  tab = open_town()
  var shown: List<Text> = [], kept: List<Text> = [], is_warning = false
  for i, oddity in [Oddity.fountain, :falls, :windfalls] {
    round = rounds[i]
    tab.set_storage_full(round.is_storage_full)
    tab.press("g")
    tab.press_in("Take me there: {oddity.title}", "enter")
    tab.press("s")
    expect tab.is_visible("New in your guidebook: {oddity.title}")
    was_all_saved = shown == kept
    shown.push(oddity.title)
    if not round.is_storage_full { kept = shown }
    is_warning = round.is_storage_full and (was_all_saved or is_warning)
    expect warnings(tab) == if is_warning { [save_warning] } else { [] }

    // The news has a Dismiss button too.
    dismiss = css("[role=alert] button")
    if round.afterward == :dismiss and is_warning { tab.press_in(dismiss, "enter") }
    if round.afterward == :reload {
      tab.reload()
      shown = kept
    }

    is_warning = is_warning and round.afterward == :carry_on
    expect seen(tab) == shown and warnings(tab).size == if is_warning { 1 } else { 0 }
  }
}

test "a fresh start that can't be saved gives the warning, and the next visit has the old book" {
  tab = open_town()
  press_keys(tab, "r s")
  tab.set_storage_full(true)
  start_fresh(tab)
  expect tally(tab) == ["0/14"] and warnings(tab) == [save_warning]
  tab.reload()
  expect seen(tab) == ["The Still Center"]
}

test "README.md quotes the warning" {
  is_quoted = readme.words().list().join(" ").contains("\"{save_warning}\"")
  expect is_quoted
}
