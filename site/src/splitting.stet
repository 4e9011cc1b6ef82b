// Splits pasted text into lines of cells.
import csv
import unicode
import ./cells { read_cell }

// `lines` has no empty line, no margin and no padding. `pasted_widths` says how many cells each
// line had before those were dropped.
pub data Grid { separator: csv.Separator, lines: List<List<Text>>, pasted_widths: List<Int> }

// A quotation mark isn't closed, or has paired with one in another cell.
pub data StrayQuote { line: Int }

pub fn split(text: Str) -> Grid fails StrayQuote {
  separator = find_separator(text)
  as_pasted = lines_as_pasted(text, separator)
  Grid {
    separator,
    lines: without_margin(as_pasted.map(line => without_padding(line))),
    pasted_widths: as_pasted.map(line => line.size),
  }
}

// A spreadsheet only quotes the mark that parts its cells. The others are left bare in titles,
// notes and decimals, where they can outnumber it, but they seldom set more than one rating apart.
// A cell hardly ever has a tab in it, so one rating is enough for those.
fn find_separator(text: Str) -> csv.Separator {
  if most_ratings_in_a_line('\t', text) > 0 { return '\t' }
  marks: [csv.Separator; 3] = [';', '|', ',']
  counts = marks.map(mark => most_ratings_in_a_line(mark, text))

  // Text with no ratings will be refused, and a guess helps to give the right reason.
  best = counts.find_where(count => count > 0 and count == counts.max())
    else return csv.guess_separator(text)
  marks[best]
}

// It's 0 if the mark isn't in the top line.
fn most_ratings_in_a_line(mark: csv.Separator, text: Str) -> Int {
  if not text.has(mark) { return 0 }

  // An unclosed quote has to be reported, and not taken as a sign that the mark is the wrong one.
  rows = csv.rows(repaired(mark, text, :allow_stray), mark) catch _ {
    csv.rows(repaired(mark, text, :off), mark) catch _ { return 0 }
  }

  top = rows.find_where(row => not without_padding(row).is_empty()) else return 0
  if rows[top].size < 2 { return 0 }
  rows[top + 1..].map(row => count_ratings(mark, without_padding(row))).max() else 0
}

fn count_ratings(mark: csv.Separator, line: [Text]) -> Int {
  // Tabs that follow another separator only line the cells up.
  is_lined_up = mark == '\t' and line.any(cell => cell.bytes.last() is some(',' | ';' | '|'))
  if is_lined_up or line.is_empty() { return 0 }
  line[1..].count(cell => read_cell(cell) is :rated(_))
}

// Returns all of each line's cells. Empty lines and Markdown's dashes are left out.
fn lines_as_pasted(text: Str, mark: csv.Separator) -> List<List<Text>> fails StrayQuote {
  strict = repaired(mark, text, :allow_stray)
  var reader = csv.reader(strict, mark), lines = List<List<Text>>()
  while reader.next() catch e { fail StrayQuote { line: e.line } } {
    if reader.row.any(cell => has_swallowed_cells(mark, cell)) {
      fail StrayQuote { line: reader.line }
    }

    if reader.row.any(cell => not unicode.trim(cell).is_empty()) { lines.push(reader.row) }
  }

  is_markdown = mark == '|' and lines.size >= 2 and is_line_of_dashes(lines[1])
  if is_markdown {
    lines.remove(1)
    lines = lines.map(line => with_escaped_bars(line))
  }

  lines
}

fn is_line_of_dashes(line: [Text]) -> Bool {
  cells = without_padding(line).filter(cell => not cell.is_empty())
  cells.size >= 2 and cells.all(cell => cell.has('-') and cell.bytes.all(byte => byte is '-' | ':'))
}

// In Markdown, a bar that follows a backslash is part of its cell.
fn with_escaped_bars(pieces: [Text]) -> List<Text> {
  var cells = List<Text>()
  for piece in pieces {
    if cells.last()?.strip_suffix("\\") is some(start) {
      cells[cells.size - 1] = "{start}|{piece}"
    } else {
      cells.push(piece)
    }
  }

  cells
}

fn repaired(mark: csv.Separator, text: Str, quotes: csv.QuoteMode) -> Text {
  csv.repair(text, mark, csv.Leniency { quotes, trim_around_quotes: true })
}

// Two stray quotation marks make one cell of all that's between them. That shows as a tab in the
// middle of a cell, or as marks that each had a cell to themselves, as ditto marks do.
fn has_swallowed_cells(mark: csv.Separator, cell: Str) -> Bool {
  if not cell.has(mark) { return false }
  if mark == '\t' and cell.trim().has(mark) { return true }
  bytes = cell.bytes.filter(byte => byte != ' ')
  [bytes[0], bytes[bytes.size - 1]].all(byte => byte == mark or byte is '\r' | '\n')
}

// Drops the spare spaces in a line's cells, and the empty cells at its end.
fn without_padding(line: [Text]) -> List<Text> {
  var cells: List<Text> = line.map(cell => unicode.words(cell).join(" "))
  while cells.last() == "" { _ = cells.pop() }
  cells
}

// Drops the columns at the left that are empty in every line. If the next has a rating or a DNF,
// then the last of them is where the names would be, and stays.
fn without_margin(take lines: List<List<Text>>) -> List<List<Text>> {
  if lines.size < 2 { return lines }
  empty = lines.filter_map(line => line.find_where(cell => not cell.is_empty())).min()
    else panic("no line is empty")
  if empty == 0 { return lines }
  has_no_names = lines[1..].any(line => read_cell(line[empty]) is :rated(_) | :dnf)
  margin = if has_no_names { empty - 1 } else { empty }
  lines.map(line => line[margin..].list())
}
