// Steps that the page's tests share.
import test_tabs { BrowserTab, open_tab, wait }

pub fn open_town() -> BrowserTab {
  tab = open_tab("/")
  tab.set_frame_rate(4)
  tab
}

pub fn hold(tab: BrowserTab, key: Str, time: Duration) {
  tab.key_down(key)
  wait(time)
  tab.key_up(key)
}
