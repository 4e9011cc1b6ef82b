// Ways for page tests to begin.
import test_tabs { BrowserTab, css, open_tab }
import ./links
import ./reading { Source }

// Opens the page, and skips the tree's growth.
pub fn open_grown(address: Str = "/") -> BrowserTab {
  tab = open_tab(address)
  tab.click("Skip")
  tab
}

// Pastes some ratings, and grows their tree.
pub fn plant(tab: BrowserTab, text: Str) {
  tab.click(css(".masthead .primary"))
  tab.type("Ratings", text)
  tab.click("Grow the tree")
  tab.click("Skip")
}

pub fn link_to(text: Str) -> Text { "/#{links.pack(Source { text })}" }
