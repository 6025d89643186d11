// Steps that the page tests share.
import test_tabs { BrowserTab, css, open_tab }

pub fn open_game() -> BrowserTab {
  tab = open_tab("/")
  tab.set_frame_rate(5)
  tab
}

pub fn light(name: Str) -> Text { css("[data-tent={name}] .target") }

pub fn spelled(tab: BrowserTab) -> Text { tab.texts(css(".letters")).join("") }
