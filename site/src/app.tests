import test_tabs { BrowserTab, css, open_tab, wait }

with test_tabs

fn open_town() -> BrowserTab {
  tab = open_tab("/")
  tab.set_frame_rate(4)
  tab
}

fn hold(tab: BrowserTab, key: Str, time: Duration) {
  tab.key_down(key)
  wait(time)
  tab.key_up(key)
}

test "she walks while an arrow key is held, over the seam too, and stops when it's let go" {
  tab = open_town()
  expect tab.texts(css(".block")) == ["Bakers’ Block"]
  hold(tab, "right", 4s)
  wait(5s)
  expect tab.texts(css(".block")) == ["Coopers’ Block"]
  hold(tab, "left", 8s)
  expect tab.texts(css(".block")) == ["Weavers’ Block"]
}
