import test_tabs { BrowserTab, css, open_blank_tab }

// Few frames and a small window keep a long trip quick. The bin's own ticks don't depend on either.
pub fn open_page() -> BrowserTab {
  tab = open_blank_tab()
  tab.resize(1000, 640)
  tab.set_frame_rate(10)
  tab.visit("/")
  tab
}

pub fn text_of(tab: BrowserTab, selector: Str) -> Text { tab.texts(css(selector)).join(" | ") }

pub fn set_pull(tab: BrowserTab, pace: Int, handle: Int) {
  tab.type("Pace", "{pace}")
  tab.type("Handle height", "{handle}")
}
