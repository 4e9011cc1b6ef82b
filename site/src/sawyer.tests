// The spec's rules, checked on what the page shows for generated clubs. The answers are worked out
// from the ratings alone, so these tests cover the code between the proved functions and the
// screen.
import test_tabs { BrowserTab, css }
import ./ratings { Ratings }
import ./tables { Club }
import ./visits { baskets, flip, open_table, turn }

with test_tabs

fn names_by_basket(tab: BrowserTab) -> List<List<Text>> {
  baskets(tab).map(names => names.split(' ').map(name => "{name}"))
}

// The ratings that were given in one column, by those who are in a basket or by those who aren't.
fn given(table: Ratings, column: Int, basket: [Text], is_inside: Bool) -> List<Int> {
  var found = List<Int>()
  for index, name in table.row_names {
    if basket.has(name) == is_inside and table.rows[index][column] is some(rating) {
      found.push(rating)
    }
  }

  found
}

fn mean(given: [Int]) -> F64 { F64(given.sum()) / F64(given.size) }

fn figure(given: [Int]) -> Text { ((mean(given) / 10.0).round() / 10.0).to_fixed(1) }

fn check_label(tab: BrowserTab, table: Ratings, card: Int, basket: [Text], is_higher: Bool) {
  side = if is_higher { ".liked" } else { ".traits:not(.liked)" }
  for line in tab.texts(css(".crop-card:nth-child({card + 1}) {side} li")) {
    title = line.cut(' ').0
    column = table.column_names.find(title) else panic("a label has an unknown title")
    (inside, outside) = (given(table, column, basket, true), given(table, column, basket, false))
    expect inside.size >= 2 and outside.size >= 1
    expect if is_higher { mean(inside) > mean(outside) } else { mean(inside) < mean(outside) }
    expect line == "{title} {figure(inside)} from {inside.size} here, {figure(outside)} elsewhere"
  }
}

// What a card should say of its favorite, if it has one.
fn favorite_line(table: Ratings, basket: [Text]) -> Text? {
  columns = List.filled_by(table.column_names.size, column => given(table, column, basket, true))
  running = columns.filter(inside => inside.size >= 2)
  highest = running.filter(inside => running.all(other => mean(other) <= mean(inside)))
  most = try highest.map(inside => inside.size).max()
  column = try columns.find_where(inside => highest.has(inside) and inside.size == most)
  "{table.column_names[column]}, {figure(columns[column])} from {most} here"
}

// Steps a saw from the top of its tree to the twigs.
fn check_every_cut(tab: BrowserTab, table: Ratings, saw: Str, twig: Str) {
  tab.press_in(saw, "home")
  var above = List<List<Text>>()
  while above.size < table.rows.size {
    fallen = names_by_basket(tab)
    names = fallen.flat_map(basket => basket)
    expect names.sorted() == table.row_names.sorted() and tab.texts(css(twig)) == names
    expect if above.is_empty() { fallen.size == 1 } else { fallen.size > above.size }
    for card, basket in fallen {
      expect above.is_empty() or above.any(large => basket.all(name => large.has(name)))
      if basket.size > 1 {
        check_label(tab, table, card, basket, true)
        check_label(tab, table, card, basket, false)
      }
    }

    expect tab.texts(css(".best div")) == fallen.filter_map(basket => favorite_line(table, basket))
    expect tab.count(css(".crop-card:has(.traits):not(:has(.names li + li))")) == 0
    above = fallen
    tab.press("down")
  }
}

test "every cut of the members has each once, only divides, and is labeled from real ratings" (
  club: Club,
  is_allowing: Bool,
) {
  set_time_limit(6m)
  table = club.table()
  if table.given().is_empty() { return }
  tab = open_table(table)
  if is_allowing { flip(tab) }
  check_every_cut(tab, table, "Saw for the members", ".member")
}

test "every cut of the books keeps the rules, and each rating is woven in its place" (club: Club) {
  set_time_limit(6m)
  table = club.table()
  if table.given().is_empty() { return }
  tab = open_table(table)
  turn(tab)
  check_every_cut(tab, table.turned(), "Saw for the books", ".spine")

  members = tab.texts(css(".member")).filter_map(name => table.row_names.find(name))
  books = tab.texts(css(".spine")).filter_map(title => table.column_names.find(title))
  cells = books.flat_map(book => members.map(member => table.rows[member][book]))
  expect members.size == table.rows.size
  expect tab.texts(css(".cell"))
    == cells.map(cell => cell.map(rating => ratings.show(rating)) else "")
}
