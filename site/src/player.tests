// Steps that the page's tests share.
import test_tabs { BrowserTab, css, open_tab }

pub fn open_page(address: Str = "/") -> BrowserTab {
  tab = open_tab(address)
  tab.set_frame_rate(2)
  tab
}

pub fn over_the_door(tab: BrowserTab) -> Text {
  (tab.attribute(css("canvas"), "aria-label") else "").trim_prefix("Over the door: ")
}
