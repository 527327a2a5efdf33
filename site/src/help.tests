// The help, and its list of keys.
import test_tabs { css }
import ./testing/driver { open_town }
import ./testing/readings { report }

with test_tabs

test "the help lists the keys, which do nothing while it's open" {
  tab = open_town()
  tab.press("?")
  expect tab.has_text(css("dl.shortcuts"), "Drop an apple")
  tab.press("d")
  tab.press("escape")
  expect tab.count(css("dialog")) == 0 and report(tab).is_empty()
  tab.press("d")
  expect report(tab).size == 1
}

test "the help lists every key in a window of any size" {
  (width, height) = each((360, 640), (640, 400), (1280, 800))
  tab = open_town()
  tab.resize(width, height)
  tab.press("?")
  for command in commands.Command.all { expect tab.is_visible(css("dt, dd", text: command.label)) }
  expect not tab.overflows_horizontally(css("dialog"))
}

test "the help lists S" {
  tab = open_town()
  tab.press("?")
  rows = tab.texts(css("dl.shortcuts dt, dl.shortcuts dd"))
  expect rows[(rows.find("Skip") else panic("it isn't listed")) + 1] == "S"
}
