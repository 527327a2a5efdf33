// Steps that the page's tests share.
import test_tabs { BrowserTab, open_tab, wait }

pub fn open_town() -> BrowserTab {
  tab = open_tab("/")
  tab.set_frame_rate(4)
  tab
}

pub fn hold(tab: BrowserTab, key: Str, time: Duration) {
  tab.key_down(key)
  wait(time)
  tab.key_up(key)
}

// From the inn, it's 60 m to the foot of her spoke, and she goes a meter in each of these frames.
pub fn rest_up_the_spoke(tab: BrowserTab, meters: Int) {
  tab.set_frame_rate(8)
  tab.press("r")
  wait(125ms * (60 + meters))
  tab.press("escape")
  tab.set_frame_rate(4)
}
