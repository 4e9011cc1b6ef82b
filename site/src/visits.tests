// The steps that page tests share.
import json
import test_tabs { BrowserTab, css, open_tab }
import ./links
import ./ratings { Ratings }
import ./reading { Source }
import ./tables { lines_of, text_of }

// Opens the page, and skips the tree's growth.
pub fn open_grown(address: Str = "/") -> BrowserTab {
  tab = open_tab(address)
  tab.click("Skip")
  tab
}

// Opens the page, and pastes some ratings into its editor.
pub fn start_typing(text: Str) -> BrowserTab {
  tab = open_grown()
  tab.click("Paste your ratings")
  tab.type("Ratings", text)
  tab
}

// Pastes some ratings, and grows their tree.
pub fn plant(tab: BrowserTab, text: Str) {
  tab.click(css(".masthead .primary"))
  tab.type("Ratings", text)
  tab.click("Grow the tree")
  tab.click("Skip")
}

pub const switch = "Allow for harsh and generous raters"

// Flips the switch, and skips any growth that follows.
pub fn flip(tab: BrowserTab) {
  tab.click(switch)
  finish_growing(tab)
}

pub fn finish_growing(tab: BrowserTab) {
  if tab.is_visible("Skip") { tab.click("Skip") }
}

// Turns the table, and leaves the books' tree growing.
pub fn start_turning(tab: BrowserTab) { tab.click("Turn the table around") }

pub fn turn(tab: BrowserTab) {
  start_turning(tab)
  tab.click("Skip")
}

// The names on each card, as in "Ada Bea".
pub fn baskets(tab: BrowserTab) -> List<Text> { tab.texts(css(".names")) }

pub fn copied_baskets(tab: BrowserTab) -> Text {
  tab.click("Share")
  tab.click("Copy the baskets as text")
  tab.copied() else panic("nothing was copied")
}

// Opens the page on some ratings of its own, with the switch on.
pub fn open_allowing(text: Str) -> BrowserTab {
  tab = open_grown()
  plant(tab, text)
  flip(tab)
  tab
}

pub fn link_to(text: Str) -> Text { "/#{links.pack(Source { text })}" }

// Has another tab save some ratings.
pub fn save_elsewhere(tab: BrowserTab, text: Str) {
  tab.store(:local, "ratings", json.encode(Source { text }))
}

// Grows a tree from another tab's ratings, which is quicker than pasting them.
pub fn receive(tab: BrowserTab, text: Str) {
  save_elsewhere(tab, text)
  tab.click("Skip")
}

// Opens the page on a table, by way of the text that a spreadsheet would give.
pub fn open_table(table: Ratings) -> BrowserTab { open_grown(link_to(text_of(lines_of(table)))) }
