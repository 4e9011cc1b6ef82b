// Reads the ratings that someone has pasted from a spreadsheet, or typed.
import csv
import json { Json }
import unicode
import ./cells { Cell, read_cell }
import ./ratings { Rating, Ratings, Row, are_distinct }
import ./sheet { Sheet }

// A tree with more twigs than this is too slow to grow and too wide to look at.
pub const most_names = 200

// What was pasted, and how to read it. Some sites write 0 for a book that wasn't rated.
pub data Source { text: Text, has_books_in_rows: Bool = false, is_zero_blank: Bool = false }
pub Source is Json

// `skipped` has the cells that were neither ratings nor blanks, such as "DNF". They count as blank.
pub data Reading {
  sheet: Sheet,
  skipped: List<Text>,
  has_zeros: Bool,
  has_books_in_rows: Bool,
  separator: csv.Separator,
  // Whether another line has as many cells as the top one, counting the empty ones at their ends.
  fits_headings: Bool,
}

pub type Problem =
  | empty
  | no_columns
  | no_rows
  | no_ratings
  | only_zeros
  | too_large
  | long_row(Text)
  | quotes(Int)

pub fn Problem.message(self) -> Text {
  match self {
    :empty => "Paste some ratings to begin."
    :no_columns => "The first line needs the titles, with commas or tabs between them."
    :no_rows => "Add a line under the titles for each member: a name, and then their ratings."
    :no_ratings | :only_zeros =>
      "There are no ratings here yet. A rating is a number from 0 to 100."
    :too_large => "A tree has room for {most_names} members and {most_names} books."
    :long_row(name) =>
      "The line for {name} has more cells than the first line. Is a heading missing?"
    :quotes(line) => "Line {line} can't be read. Does it have a quotation mark that isn't closed?"
  }
}

spec fn split_cells(text: Str, mark: csv.Separator) -> List<List<Text>> fails Problem {
  tidied(split_lines(text, mark))
}

// Whether `found` is what a line says in one of its cells. A cell that's empty or missing is a
// blank, and a rating is only dropped if it's a 0 that was said to be a blank.
spec fn is_read_from(found: Rating?, line: [Text], at: Int, is_zero_blank: Bool) -> Bool {
  if at >= line.size or line[at].is_empty() { return found is none }
  match read_cell(line[at]) {
    :rated(rating) => if rating == 0 and is_zero_blank { found is none } else { found == rating }
    else => found is none
  }
}

spec fn says_dnf(line: [Text], at: Int) -> Bool {
  at < line.size and line[at].lower_ascii() == "dnf"
}

// Whether just the cells that say DNF are marked, and those have no rating.
spec fn is_marked_as(found: Sheet, lines: [List<Text>], source: Source) -> Bool {
  every y in 0..lines.size - 1 {
    every x in 0..lines[0].size - 1 {
      (row, column) = if source.has_books_in_rows { (x, y) } else { (y, x) }
      found.dnf[row][column] == says_dnf(lines[y + 1], x + 1)
        and (not found.dnf[row][column] or found.table.rows[row][column] is none)
    }
  }
}

// Whether a table has a row for each line under the header, with each cell in its place.
spec fn is_copy_of(table: Ratings, lines: [List<Text>], source: Source) -> Bool {
  (down, across) = (lines.size - 1, lines[0].size - 1)
  (table.rows.size, table.column_names.size)
      == (if source.has_books_in_rows { (across, down) } else { (down, across) })
    and every y in 0..down {
      every x in 0..across {
        found = if source.has_books_in_rows { table.rows[x][y] } else { table.rows[y][x] }
        is_read_from(found, lines[y + 1], x + 1, source.is_zero_blank)
      }
    }
}

// Whether each name is the one that was written in its place, with at most something after it.
spec fn are_named_as(found: [Text], written: [Text]) -> Bool {
  found.size == written.size and every i, name in found { name.starts_with(written[i]) }
}

pub fn read(source: Source) -> Reading fails Problem {
  claim if succeeds { result.separator == find_separator(source.text) }
  claim if succeeds {
    is_copy_of(result.sheet.table, split_cells(source.text, result.separator), source)
  }

  claim if succeeds {
    is_marked_as(result.sheet, split_cells(source.text, result.separator), source)
  }

  // There's a rating to grow a tree from.
  claim if succeeds {
    result.sheet.table.rows.any(row => row.any(cell => cell is not none))
  }

  // No rating is lost off the end of a line.
  claim if succeeds {
    lines = split_cells(source.text, result.separator)
    every line in lines { line.size <= lines[0].size }
  }

  // Nobody's ratings go under another's name, or another title.
  claim if succeeds {
    lines = split_cells(source.text, result.separator)
    (members, books) = (result.sheet.table.row_names, result.sheet.table.column_names)
    (down, across) = if source.has_books_in_rows { (books, members) } else { (members, books) }
    are_named_as(down, lines[1..].map(line => line[0])) and are_named_as(across, lines[0][1..])
  }

  // Nobody seems to be in two baskets by sharing a name.
  claim if succeeds {
    are_distinct(result.sheet.table.row_names) and are_distinct(result.sheet.table.column_names)
  }

  separator = find_separator(source.text)
  as_pasted = split_lines(source.text, separator)
  lines = tidied(as_pasted)
  header = lines.first() else fail Problem.empty
  if header.size < 2 { fail Problem.no_columns }
  if lines.size < 2 { fail Problem.no_rows }
  if max(header.size, lines.size) - 1 > most_names { fail Problem.too_large }

  var rows = List<Row>(), skipped = List<Text>(), has_zeros = false
  row_names = distinct_names(lines[1..].map(line => line[0]), "Row")
  for index, line in lines[1..] {
    invariant rows.size == index
    invariant every y, row in rows {
      row.size == header.size - 1 and every x, found in row {
        is_read_from(found, lines[y + 1], x + 1, source.is_zero_blank)
      }
    }

    if line.size > header.size { fail Problem.long_row(row_names[index]) }
    cells = line[1..].map(text => read_cell(text))
    skipped.extend(line[1..].filter(text => read_cell(text) is :dnf | :unreadable))
    has_zeros = has_zeros or cells.has(:rated(0))
    rows.push(row_of(cells, header.size - 1, source.is_zero_blank))
  }

  table = Ratings { row_names, column_names: distinct_names(header[1..], "Column"), rows }
  dnf = lines[1..].map(line => dnf_marks(line, header.size - 1))
  pasted = Sheet { table, dnf }
  sheet = if source.has_books_in_rows { pasted.turned() } else { pasted }
  if sheet.table.rows.all(row => row.all(cell => cell is none)) {
    fail if has_zeros { Problem.only_zeros } else { Problem.no_ratings }
  }

  Reading {
    sheet,
    skipped,
    has_zeros,
    has_books_in_rows: source.has_books_in_rows,
    separator,
    fits_headings: as_pasted[1..].any(line => line.size == as_pasted[0].size),
  }
}

pub fn try_read(source: Source) -> Sheet? {
  found = read(source) catch _ { return none }
  found.sheet
}

// Whether a name looks like a whole line that was typed with commas, as "Cy, 2, 5" does and
// "Smith, Jo" doesn't, where the other lines have tabs.
pub fn Reading.needs_tabs(self, name: Str) -> Bool {
  @separator == '\t'
    and name.split(',').list()[1..].any(cell => read_cell(cell.trim()) != :unreadable)
}

// Returns all of each line's cells. Empty lines are left out.
fn split_lines(text: Str, mark: csv.Separator) -> List<List<Text>> fails Problem {
  strict = repaired(mark, text, :allow_stray)
  var reader = csv.reader(strict, mark), lines = List<List<Text>>()
  while reader.next() catch e { fail Problem.quotes(e.line) } {
    if reader.row.any(cell => has_swallowed_cells(mark, cell)) { fail Problem.quotes(reader.line) }
    if reader.row.any(cell => not unicode.trim(cell).is_empty()) { lines.push(reader.row) }
  }

  is_markdown = mark == '|' and lines.size >= 2 and is_line_of_dashes(lines[1])
  if is_markdown {
    lines.remove(1)
    lines = lines.map(line => with_escaped_bars(line))
  }

  lines
}

// Trims each line's cells, and drops the margin and the empty ones at its end.
fn tidied(lines: [List<Text>]) -> List<List<Text>> {
  without_margin(lines.map(line => trimmed(line)))
}

fn is_line_of_dashes(line: [Text]) -> Bool {
  cells = trimmed(line).filter(cell => not cell.is_empty())
  cells.size >= 2 and cells.all(cell => cell.has('-') and cell.bytes.all(byte => byte is '-' | ':'))
}

// In Markdown, a bar that follows a backslash is part of its cell.
fn with_escaped_bars(pieces: [Text]) -> List<Text> {
  var cells = List<Text>()
  for piece in pieces {
    if cells.last()?.strip_suffix("\\") is some(start) {
      cells[cells.size - 1] = "{start}|{piece}"
    } else {
      cells.push(piece)
    }
  }

  cells
}

// Drops the columns at the left that are empty in every line. If the next has a rating or a DNF,
// then the last of them is where the names would be, and stays.
fn without_margin(take lines: List<List<Text>>) -> List<List<Text>> {
  if lines.size < 2 { return lines }
  empty = lines.filter_map(line => line.find_where(cell => not cell.is_empty())).min()
    else panic("no line is empty")
  if empty == 0 { return lines }
  has_no_names = lines[1..].any(line => read_cell(line[empty]) is :rated(_) | :dnf)
  margin = if has_no_names { empty - 1 } else { empty }
  lines.map(line => line[margin..].list())
}

fn repaired(mark: csv.Separator, text: Str, quotes: csv.QuoteMode) -> Text {
  csv.repair(text, mark, csv.Leniency { quotes, trim_around_quotes: true })
}

// Two stray quotation marks make one cell of all that's between them. That shows as a tab in the
// middle of a cell, or as marks that each had a cell to themselves, as ditto marks do.
fn has_swallowed_cells(mark: csv.Separator, cell: Str) -> Bool {
  if not cell.has(mark) { return false }
  if mark == '\t' and cell.trim().has(mark) { return true }
  bytes = cell.bytes.filter(byte => byte != ' ')
  [bytes[0], bytes[bytes.size - 1]].all(byte => byte == mark or byte is '\r' | '\n')
}

// A spreadsheet only quotes the mark that parts its cells. The others are left bare in titles,
// notes and decimals, where they can outnumber it, but they seldom set more than one rating apart.
// A cell hardly ever has a tab in it, so one rating is enough for those.
fn find_separator(text: Str) -> csv.Separator {
  if most_ratings_in_a_line('\t', text) > 0 { return '\t' }
  marks: [csv.Separator; 3] = [';', '|', ',']
  counts = marks.map(mark => most_ratings_in_a_line(mark, text))

  // Text with no ratings will be refused, and a guess helps to give the right reason.
  best = counts.find_where(count => count > 0 and count == counts.max())
    else return csv.guess_separator(text)
  marks[best]
}

// It's 0 if the mark isn't in the top line.
fn most_ratings_in_a_line(mark: csv.Separator, text: Str) -> Int {
  if not text.has(mark) { return 0 }

  // An unclosed quote has to be reported, and not taken as a sign that the mark is the wrong one.
  rows = csv.rows(repaired(mark, text, :allow_stray), mark) catch _ {
    csv.rows(repaired(mark, text, :off), mark) catch _ { return 0 }
  }

  top = rows.find_where(row => not trimmed(row).is_empty()) else return 0
  if rows[top].size < 2 { return 0 }
  rows[top + 1..].map(row => count_ratings(mark, trimmed(row))).max() else 0
}

fn count_ratings(mark: csv.Separator, line: [Text]) -> Int {
  // Tabs that follow another separator only line the cells up.
  is_lined_up = mark == '\t' and line.any(cell => cell.bytes.last() is some(',' | ';' | '|'))
  if is_lined_up or line.is_empty() { return 0 }
  line[1..].count(cell => read_cell(cell) is :rated(_))
}

fn trimmed(line: [Text]) -> List<Text> {
  var cells: List<Text> = line.map(cell => unicode.words(cell).join(" "))
  while cells.last() == "" { _ = cells.pop() }
  cells
}

// Gives a name to whatever has none, and numbers a second Sam, so that baskets can't be confused.
fn distinct_names(names: [Text], kind: Str) -> List<Text> {
  claim are_named_as(result, names) and are_distinct(result)

  var found = List<Text>(), taken = Set<Text>()
  for index, written in names {
    invariant are_distinct(found)
      and every earlier in found { taken.has(unicode.name_key(earlier)) }
    invariant are_named_as(found, names[..index])

    plain = if written.is_empty() { "{kind} {index + 2}" } else { written }
    var name = plain, copies = 1
    while taken.has(unicode.name_key(name)) {
      invariant name.starts_with(written)

      copies += 1
      name = "{plain} ({copies})"
    }

    taken.add(unicode.name_key(name))
    found.push(name)
  }

  found
}

fn dnf_marks(line: [Text], size: Size) -> List<Bool> {
  claim result.size == size and every x in 0..size { result[x] == says_dnf(line, x + 1) }

  List.filled_by(size, x => line.get(x + 1) is some(text) and read_cell(text) == :dnf)
}

// A line that stops early has blanks for the rest.
fn row_of(cells: [Cell], size: Size, is_zero_blank: Bool) -> Row {
  claim result.size == size
  claim every i in 0..size {
    if result[i] is some(rating) { i < cells.size and cells[i] == :rated(rating) }
  }

  claim every i in 0..min(size, cells.size) {
    if cells[i] is :rated(rating) { (result[i] is none) == (rating == 0 and is_zero_blank) }
  }

  List.filled_by(size, i => match cells.get(i) {
    some(:rated(rating)) if rating > 0 or not is_zero_blank => some(rating)
    else => none
  })
}
