// Ways for page tests to begin.
import json
import test_tabs { BrowserTab, css, open_tab }
import ./links
import ./ratings { Ratings, show }
import ./reading { Source }

// Opens the page, and skips the tree's growth.
pub fn open_grown(address: Str = "/") -> BrowserTab {
  tab = open_tab(address)
  tab.click("Skip")
  tab
}

// Opens the page, and pastes some ratings into its editor.
pub fn start_typing(text: Str) -> BrowserTab {
  tab = open_grown()
  tab.click("Paste your ratings")
  tab.type("Ratings", text)
  tab
}

// Pastes some ratings, and grows their tree.
pub fn plant(tab: BrowserTab, text: Str) {
  tab.click(css(".masthead .primary"))
  tab.type("Ratings", text)
  tab.click("Grow the tree")
  tab.click("Skip")
}

pub const switch = "Allow for harsh and generous raters"

// Ada and Bea like the same books, but Bea marks two stars lower.
pub const harsh_club =
  "Name,Dune,Emma,Circe,Sula\nAda,5,4,5,4\nBea,3,2,3,2\nCy,4,5,4,5\nDev,1,3,2,3"

// Only Ada and Bea rated Circe, and Eve rated nothing.
pub const patchy_club = "Name,Dune,Emma,Circe\nAda,4,2,5\nBea,4,2,5\nCy,1,4,\nDev,1,4,\nEve,,,"

pub const potters: List<Text> = [
  "Harry Potter and the Goblet of Fire",
  "Harry Potter and the Chamber of Secrets",
  "Harry Potter and the Half-Blood Prince",
]

pub const potter_club = "Name,{potters.join(",")}\nAda,5,4,1\nBea,5,4,2"

// Flips the switch, and skips any growth that follows.
pub fn flip(tab: BrowserTab) {
  tab.click(switch)
  if tab.is_visible("Skip") { tab.click("Skip") }
}

// Opens the page on some ratings of its own, with the switch on.
pub fn open_allowing(text: Str) -> BrowserTab {
  tab = open_grown()
  plant(tab, text)
  flip(tab)
  tab
}

pub fn link_to(text: Str) -> Text { "/#{links.pack(Source { text })}" }

// Has another tab save some ratings, which is quicker than pasting them.
pub fn receive(tab: BrowserTab, text: Str) {
  tab.store(:local, "ratings", json.encode(Source { text }))
  tab.click("Skip")
}

// Opens the page on a table, by way of the text that a spreadsheet would give.
pub fn open_table(table: Ratings) -> BrowserTab {
  var text = "Name\t" + table.column_names.join("\t")
  for member, row in table.rows {
    cells = row.map(cell => cell.map(rating => show(rating)) else "")
    text += "\n{table.row_names[member]}\t{cells.join("\t")}"
  }

  open_grown(link_to(text))
}
