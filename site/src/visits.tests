// Ways for page tests to begin.
import test_tabs { BrowserTab, css, open_tab }
import ./links
import ./ratings { Ratings, show }
import ./reading { Source }

// Opens the page, and skips the tree's growth.
pub fn open_grown(address: Str = "/") -> BrowserTab {
  tab = open_tab(address)
  tab.click("Skip")
  tab
}

// Opens the page, and pastes some ratings into its editor.
pub fn start_typing(text: Str) -> BrowserTab {
  tab = open_grown()
  tab.click("Paste your ratings")
  tab.type("Ratings", text)
  tab
}

// Pastes some ratings, and grows their tree.
pub fn plant(tab: BrowserTab, text: Str) {
  tab.click(css(".masthead .primary"))
  tab.type("Ratings", text)
  tab.click("Grow the tree")
  tab.click("Skip")
}

pub fn link_to(text: Str) -> Text { "/#{links.pack(Source { text })}" }

// Opens the page on a table, by way of the text that a spreadsheet would give.
pub fn open_table(table: Ratings) -> BrowserTab {
  var text = "Name\t" + table.column_names.join("\t")
  for member, row in table.rows {
    cells = row.map(cell => cell.map(rating => show(rating)) else "")
    text += "\n{table.row_names[member]}\t{cells.join("\t")}"
  }

  open_grown(link_to(text))
}
