// Builds a sheet from the ratings that someone has pasted from a spreadsheet, or typed.
import json { Json }
import unicode
import ./cells { Cell, read_cell }
import ./ratings { Rating, Ratings, are_distinct }
import ./sheet { Sheet }
import ./splitting { Grid }

// A tree with more twigs than this is too slow to grow and too wide to look at.
pub const most_names = 200

// What was pasted, and how to read it. Some sites write 0 for a book that wasn't rated.
pub data Source { text: Text, has_books_in_rows: Bool = false, is_zero_blank: Bool = false }
pub Source is Json

// The sheet, and what it was made from. cells[y][x] is what grid.lines[y + 1][x + 1] was read as.
pub data Reading { sheet: Sheet, grid: Grid, cells: List<List<Cell>> }

// Whether a 0 was written, even if it was then taken for a blank.
pub fn Reading.has_zeros(self) -> Bool { @cells.any(row => row.has(:rated(0))) }

pub type Problem =
  | empty
  | no_columns
  | no_rows
  | no_ratings
  // Every rating is a 0 that was said to be a blank. It's worded as `no_ratings` is, but tells the
  // editor to keep that checkbox in view, so that it can be unticked.
  | only_zeros
  | too_large
  | long_row(Text)
  | quotes(Int)

pub fn Problem.message(self) -> Text {
  match self {
    :empty => "Paste some ratings to begin."
    :no_columns => "The first line needs the titles, with commas or tabs between them."
    :no_rows => "Add a line under the titles for each member: a name, and then their ratings."
    :no_ratings | :only_zeros =>
      "There are no ratings here yet. A rating is a number from 0 to 100."
    :too_large => "A tree has room for {most_names} members and {most_names} books."
    :long_row(name) =>
      "The line for {name} has more cells than the first line. Is a heading missing?"
    :quotes(line) => "Line {line} can't be read. Does it have a quotation mark that isn't closed?"
  }
}

// Whether `found` is what a line says in one of its cells. A cell that's empty or missing is a
// blank, and a rating is only dropped if it's a 0 that was said to be a blank.
spec fn is_read_from(found: Rating?, line: [Text], at: Int, is_zero_blank: Bool) -> Bool {
  if at >= line.size or line[at].is_empty() { return found is none }
  match read_cell(line[at]) {
    :rated(rating) => if rating == 0 and is_zero_blank { found is none } else { found == rating }
    else => found is none
  }
}

spec fn says_dnf(line: [Text], at: Int) -> Bool {
  at < line.size and line[at].lower_ascii() == "dnf"
}

// Whether just the cells that say DNF are marked, and those have no rating.
spec fn is_marked_as(found: Sheet, lines: [List<Text>], source: Source) -> Bool {
  every y in 0..lines.size - 1 {
    every x in 0..lines[0].size - 1 {
      (row, column) = if source.has_books_in_rows { (x, y) } else { (y, x) }
      found.dnf[row][column] == says_dnf(lines[y + 1], x + 1)
        and (not found.dnf[row][column] or found.table.rows[row][column] is none)
    }
  }
}

// Whether a table has a row for each line under the header, with each cell in its place.
spec fn is_copy_of(table: Ratings, lines: [List<Text>], source: Source) -> Bool {
  (down, across) = (lines.size - 1, lines[0].size - 1)
  (table.rows.size, table.column_names.size)
      == (if source.has_books_in_rows { (across, down) } else { (down, across) })
    and every y in 0..down {
      every x in 0..across {
        found = if source.has_books_in_rows { table.rows[x][y] } else { table.rows[y][x] }
        is_read_from(found, lines[y + 1], x + 1, source.is_zero_blank)
      }
    }
}

// Whether each name is the one that was written in its place, with at most something after it.
spec fn are_named_as(found: [Text], written: [Text]) -> Bool {
  found.size == written.size and every i, name in found { name.starts_with(written[i]) }
}

pub fn read(source: Source) -> Reading fails Problem {
  claim if succeeds { result.grid == splitting.split(source.text) }
  claim if succeeds { is_copy_of(result.sheet.table, result.grid.lines, source) }
  claim if succeeds { is_marked_as(result.sheet, result.grid.lines, source) }

  // There's a rating to grow a tree from.
  claim if succeeds {
    result.sheet.table.rows.any(row => row.any(cell => cell is not none))
  }

  // No rating is lost off the end of a line.
  claim if succeeds {
    lines = result.grid.lines
    every line in lines { line.size <= lines[0].size }
  }

  // Nobody's ratings go under another's name, or another title.
  claim if succeeds {
    lines = result.grid.lines
    (members, books) = (result.sheet.table.row_names, result.sheet.table.column_names)
    (down, across) = if source.has_books_in_rows { (books, members) } else { (members, books) }
    are_named_as(down, lines[1..].map(line => line[0])) and are_named_as(across, lines[0][1..])
  }

  // Nobody seems to be in two baskets by sharing a name.
  claim if succeeds {
    are_distinct(result.sheet.table.row_names) and are_distinct(result.sheet.table.column_names)
  }

  grid = splitting.split(source.text) catch stray { fail Problem.quotes(stray.line) }
  lines = grid.lines
  header = lines.first() else fail Problem.empty
  if header.size < 2 { fail Problem.no_columns }
  if lines.size < 2 { fail Problem.no_rows }
  if max(header.size, lines.size) - 1 > most_names { fail Problem.too_large }

  row_names = distinct_names(lines[1..].map(line => line[0]), "Row")
  column_names = distinct_names(header[1..], "Column")
  if lines[1..].find_where(line => line.size > header.size) is some(long) {
    fail Problem.long_row(row_names[long])
  }

  cells = lines[1..].map(line => cells_after_name(line, column_names.size))
  rows = cells.map(row => row.map(cell => rating_in(cell, source.is_zero_blank)))
  prove every y, row in rows {
    every x, rating in row {
      is_read_from(rating, lines[y + 1], x + 1, source.is_zero_blank)
    }
  }

  dnf = cells.map(row => row.map(cell => cell == :dnf))
  pasted = Sheet { table: Ratings { row_names, column_names, rows }, dnf }
  sheet = if source.has_books_in_rows { pasted.turned() } else { pasted }
  found = Reading { sheet, grid, cells }
  if found.sheet.table.rows.all(row => row.all(cell => cell is none)) {
    fail if found.has_zeros() { Problem.only_zeros } else { Problem.no_ratings }
  }

  found
}

pub fn try_read(source: Source) -> Sheet? {
  found = read(source) catch _ { return none }
  found.sheet
}

// A line that stops early has blanks for the rest.
fn cells_after_name(line: [Text], size: Size) -> List<Cell> {
  claim result.size == size
  claim every x, cell in result { (cell == :dnf) == says_dnf(line, x + 1) }
  claim every x, cell in result {
    cell == if x + 1 < line.size { read_cell(line[x + 1]) } else { :blank }
  }

  List.filled_by(size, x => if line.get(x + 1) is some(text) { read_cell(text) } else { :blank })
}

fn rating_in(cell: Cell, is_zero_blank: Bool) -> Rating? {
  claim if result is some(rating) { cell == :rated(rating) }
  claim if cell is :rated(rating) { (result is none) == (rating == 0 and is_zero_blank) }

  if cell is :rated(rating) and (rating > 0 or not is_zero_blank) { rating } else { none }
}

// Gives a name to whatever has none, and numbers a second Sam, so that baskets can't be confused.
fn distinct_names(names: [Text], kind: Str) -> List<Text> {
  claim are_named_as(result, names) and are_distinct(result)

  var found = List<Text>(), taken = Set<Text>()
  for index, written in names {
    invariant are_distinct(found)
      and every earlier in found { taken.has(unicode.name_key(earlier)) }

    plain = if written.is_empty() { "{kind} {index + 2}" } else { written }
    var name = plain, copies = 1
    while taken.has(unicode.name_key(name)) {
      invariant name.starts_with(written)

      copies += 1
      name = "{plain} ({copies})"
    }

    taken.add(unicode.name_key(name))
    found.push(name)
  }

  found
}
