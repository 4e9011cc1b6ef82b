// What in a paste looks like a slip of the keys. The preview warns of it, and changes nothing.
import ./cells { read_cell }
import ./ratings { Rating, Ratings }
import ./reading { Reading, Source }
import ./splitting { Grid }
import ./words { Subject }

pub data Stray { member: Int, book: Int, rating: Rating }

pub type Slip =
  | wrong_headings
  | strays(top: Rating, above: List<Stray>)
  | unrated(subject: Subject, names: List<Text>, needs_tabs: Text?)
  | skipped(List<Text>)

// Returns the slips in the order that they're shown.
pub fn find(source: Source, found: Reading) -> List<Slip> {
  table = found.sheet.table
  in_lines: Subject = if source.has_books_in_rows { :books } else { :members }
  [
    wrong_headings(found.grid),
    strays(table),
    unrated(table, :members, in_lines, found.grid),
    unrated(table.turned(), :books, in_lines, found.grid),
    skipped(found),
  ].filter_map(slip => slip)
}

// No other line has as many cells as the top one, counting the empty ones at their ends.
fn wrong_headings(grid: Grid) -> Slip? {
  if grid.pasted_widths[1..].has(grid.pasted_widths[0]) { none } else { :wrong_headings }
}

// The ratings that are above the usual top, member by member.
fn strays(table: Ratings) -> Slip? {
  top = usual_top(table)
  var above = List<Stray>()
  for member, row in table.rows {
    for book, cell in row {
      if cell is some(rating) and rating > top { above.push(Stray { member, book, rating }) }
    }
  }

  if above.is_empty() { none } else { :strays(top, above) }
}

spec fn holds_most(top: Int, given: [Rating]) -> Bool {
  5 * given.count(rating => rating <= top) >= 4 * given.size
}

// What a club seems to rate out of: the smallest of 5, 10 and 100 that holds four ratings in five.
fn usual_top(table: Ratings) -> Rating {
  claim result is 500 | 1000 | 10_000 and holds_most(result, table.given())
  claim every lower in [500, 1000] { lower >= result or not holds_most(lower, table.given()) }

  given = table.given()
  tops: [Rating; 2] = [500, 1000]
  tops.first_where(top => 5 * given.count(rating => rating <= top) >= 4 * given.size) else 10_000
}

// The rows of `table`, which are the `subject`, that have no ratings. Only those that were pasted
// as lines can need tabs, since a heading may well have commas.
fn unrated(table: Ratings, subject: Subject, in_lines: Subject, grid: Grid) -> Slip? {
  var names = List<Text>()
  for index, row in table.rows {
    if row.all(cell => cell is none) { names.push(table.row_names[index]) }
  }

  if names.is_empty() { return none }
  if subject != in_lines or grid.separator != '\t' { return :unrated(subject, names, none) }
  :unrated(subject, names, names.first_where(name => is_line_with_commas(name)))
}

// Whether a name looks like a whole line, as "Cy, 2, 5" does and "Smith, Jo" doesn't.
fn is_line_with_commas(name: Str) -> Bool {
  name.split(',').list()[1..].any(cell => read_cell(cell.trim()) != :unreadable)
}

fn skipped(found: Reading) -> Slip? {
  texts = skipped_cells(found)
  if texts.is_empty() { none } else { :skipped(texts) }
}

// The cells that count as blank though they say something, such as "DNF", as they were pasted.
pub fn skipped_cells(found: Reading) -> List<Text> {
  var texts = List<Text>()
  for y, row in found.cells {
    for x, cell in row {
      if cell is :dnf | :unreadable { texts.push(found.grid.lines[y + 1][x + 1]) }
    }
  }

  texts
}
