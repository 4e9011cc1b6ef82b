// Ways for page tests to begin.
import test_tabs { BrowserTab, open_tab }

// Opens the page, and skips the tree's growth.
pub fn open_grown(address: Str = "/") -> BrowserTab {
  tab = open_tab(address)
  tab.click("Skip")
  tab
}
