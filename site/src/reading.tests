import ./slips { skipped_cells }
import ./tables { Club, lines_of, lines_spelled, table_in, text_of }

test "ratings can be decimals or drawn stars" {
  table = table_in(";a;b;c;d;e;f\nAda;3.25;4,5;★★★½;★★☆☆☆;⭐️⭐️;100")
  expect table.rows[0] == [325, 450, 350, 200, 200, 10_000]
}

test "a number with a half or a star after it is a rating, and a footnote mark isn't" {
  text = "Name,Dune,Emma,Circe\nAda,4½,4 ★,1 Star\nBea,3.5 stars,***,2★\nCy,*,4/5,5"
  reading = read(Source { text })
  expect reading.sheet.table.rows == [[450, 400, 100], [350, 300, 200], [none, none, 500]]
  expect skipped_cells(reading) == ["*", "4/5"]
}

test "dashes and short lines are blanks, and other words are blanks that are reported" {
  reading = read(Source { text: ",a,b,c,d,e\nAda,-,N/A,4\nBo,DNF,-1,101,☆☆,nan" })
  expect reading.sheet.table.rows == [tables.row_of("..4.."), tables.row_of(".....")]
  expect skipped_cells(reading) == ["DNF", "-1", "101", "☆☆", "nan"]
}

test "a zero is a rating, unless it's said to be a blank" {
  text = ",a,b\nAda,0,4"
  expect read(Source { text }).sheet.table.rows == [tables.row_of("04")]
  expect read(Source { text, is_zero_blank: true }).sheet.table.rows == [tables.row_of(".4")]
  expect read(Source { text, is_zero_blank: true }).has_zeros()
  expect not read(Source { text: ",a,b\nAda,,4" }).has_zeros()
}

test "books can be in the rows" {
  table = read(Source { text: ",Ada,Bo\nDune,5,1", has_books_in_rows: true }).sheet.table
  expect table.row_names == ["Ada", "Bo"] and table.rows == [tables.row_of("5"), tables.row_of("1")]
}

test "names that are missing or repeated are made distinct" {
  table = table_in(",a,,a\nSam,1\nsam,2\n,3\nSam,4")
  expect table.row_names == ["Sam", "sam (2)", "Row 4", "Sam (3)"]
  expect table.column_names == ["a", "Column 3", "a (2)"]
}

test "what can't be a table is refused, with the reason" {
  expect table_in(" \n") fails Problem.empty
  expect table_in("Ada 5 4\nBo 3 2") fails Problem.no_columns
  expect table_in("Name,Dune") fails Problem.no_rows
  expect table_in("Name,Dune\nAda,") fails Problem.no_ratings
  expect table_in("Dune,Emma\nAda,4,5") fails Problem.long_row("Ada")
  expect table_in("Name,Dune\n\"Ada,4") fails Problem.quotes(2)
}

test "there's room for 200 members and 200 books, and no more" {
  expect table_in(",a" + "\nx,1".repeat(200)).rows.size == 200
  expect table_in(",a".repeat(200) + "\nx,1").column_names.size == 200
  expect table_in(",a" + "\nx,1".repeat(201)) fails Problem.too_large
  expect table_in(",a".repeat(201) + "\nx,1") fails Problem.too_large
}

test "a table that's written out reads back the same" (club: Club) {
  table = club.table()
  if table.given().is_empty() { return }
  expect table_in(text_of(lines_of(table, corner: ""))) == table
}

// How a spreadsheet, or a person, might write a table out.
table Format | separator: Str | point: Str {
  commas     | ","            | "."
  tabs       | "\t"           | "."
  euro_tabs  | "\t"           | ","
  semicolons | ";"            | ","
  bars       | "|"            | ","
}

table Blank | text: Str {
  nothing   | ""
  spaces    | " \u{a0}"
  dash      | "–"
  letters   | "N/A"
}

table LineEnd | text: Str {
  unix        | "\n"
  windows     | "\r\n"
  old_mac     | "\r"
}

table Padding | text: Str {
  nothing     | ""
  space       | " "
  no_break    | "\u{a0}"
}

table Punctuation | in_names: Str | in_titles: Str {
  nothing         | ""            | ""
  commas          | "Smith, "     | "Eat, Pray, "
  semicolons      | "Smith; "     | "Frankenstein; or, "
  bars            | "Smith | "    | "Dune | Book "
}

type Margin = Int where 0 <= it <= 2

data Style {
  format: Format,
  blank: Blank,
  line_end: LineEnd,
  padding: Padding,
  punctuation: Punctuation,
  margin: Margin,
  has_short_lines: Bool,
  has_tall_heading: Bool,
  quotes_every_cell: Bool,
}

fn Style.cell(self, text: Str) -> Text {
  needs_quotes = text.contains(@format.separator) or text.has('\n')
  if needs_quotes or @quotes_every_cell { "\"{text}\"" } else { text }
}

fn Style.line(self, take cells: List<Text>) -> Text {
  while @has_short_lines and cells.last() == @blank.text { _ = cells.pop() }
  @format.separator.repeat(@margin) + cells.map(cell => @cell(cell)).join(@format.separator)
}

fn Style.rating(self, rating: Rating?) -> Text {
  given = rating else return @blank.text
  @padding.text + ratings.show(given).replace(".", @format.point)
}

fn Style.lines(self, table: Ratings) -> List<Text> {
  corner = if @has_tall_heading { "Book\nMember" } else { "" }
  lines_spelled(table, corner, (cell, _, _) => @rating(cell)).map(cells => @line(cells))
}

fn Style.write(self, table: Ratings) -> Text { @lines(table).join(@line_end.text) }

fn Style.punctuate(self, table: Ratings) -> Ratings {
  // A drawn title is a small number, which is a rating if it comes first after a margin.
  before_title = @punctuation.in_titles + if @margin > 0 { "No. " } else { "" }
  Ratings {
    ..table,
    row_names: table.row_names.map(name => @punctuation.in_names + name),
    column_names: table.column_names.map(name => before_title + name),
  }
}

test "however a table is written, its blanks stay blank and its ratings stay where they were" (
  club: Club,
  style: Style,
  has_books_in_rows: Bool,
  is_zero_blank: Bool,
) {
  table = style.punctuate(club.table())
  if table.given().is_empty() { return }
  text = style.write(if has_books_in_rows { table.turned() } else { table })
  source = Source { text, has_books_in_rows, is_zero_blank }
  if is_zero_blank and table.given().all(rating => rating == 0) {
    expect read(source) fails Problem.only_zeros
    return
  }

  reading = read(source)
  rows =
    table.rows.map(row => row.map(cell => if is_zero_blank and cell == 0 { none } else { cell }))
  expect reading.sheet.table == Ratings { ..table, rows }
  expect skipped_cells(reading).is_empty() and reading.has_zeros() == table.given().has(0)
}

table Dashes | text: Str {
  one        | "-"
  plain      | "---"
  left       | ":---"
  right      | "-----:"
  center     | ":-:"
}

test "however a table is written in Markdown, it reads back the same" (
  club: Club,
  style: Style,
  dashes: [Dashes; 13],
  has_outer_bars: Bool,
) {
  table = style.punctuate(club.table())
  if table.given().is_empty() { return }
  var lines = lines_spelled(table, "Name", (cell, _, _) => style.rating(cell))
  lines.insert(1, dashes[..club.books + 1].map(cell => "{cell.text}"))
  (edge, space) = (if has_outer_bars { "|" } else { "" }, style.padding.text)
  written = lines.map(
    line => edge + line.map(cell => space + cell.replace("|", `\|`) + space).join("|") + edge
  )
  reading = read(Source { text: written.join(style.line_end.text) })
  expect reading.sheet.table == table and skipped_cells(reading).is_empty()
}

test "writing DNF in its blanks marks them, and leaves the table as it was" (
  club: Club,
  style: Style,
  has_books_in_rows: Bool,
) {
  table = style.punctuate(club.table())
  if table.given().is_empty() { return }
  with_letters = Style { ..style, blank: :letters, has_short_lines: false }
  text = with_letters.write(if has_books_in_rows { table.turned() } else { table })
  reading = read(Source { text: text.replace("N/A", each("DNF", "dnf", "Dnf")), has_books_in_rows })
  dnf = table.rows.map(row => row.map(cell => cell is none))
  expect reading.sheet == Sheet { table, dnf }
  expect skipped_cells(reading).size == table.rows.size * club.books - table.given().size
}

// With just one rating on a line, "Ada,4,DNF; 2" looks as much like one table as like another.
test "once someone has rated two books, a note that ends in a number changes no rating" (
  club: Club,
  style: Style,
) {
  table = style.punctuate(club.table())
  if table.rows.all(row => row.count(cell => cell is not none) < 2) { return }
  note = each("DNF, 2", "DNF; 2", "DNF | 2")
  var lines = Style { ..style, has_short_lines: false }.lines(table)
  lines[0] += style.format.separator + "Notes"
  lines[1] += style.format.separator + style.cell(note)
  reading = read(Source { text: lines.join(style.line_end.text) })
  expect reading.sheet.table.row_names == table.row_names and skipped_cells(reading) == [note]
  expect reading.sheet.table.rows == table.rows.map(row => row + [none])
}

test "a table with ditto marks in it is refused, or else has every other cell in its place" (
  club: Club,
  format: Format,
  line_end: LineEnd,
  padding: Padding,
  dittos: List<(u8, u8)>,
) {
  var table = club.table()
  var lines = lines_of(table)
  for ditto in dittos[..min(dittos.size, 4)] {
    (member, book) = (Int(ditto.0) % table.rows.size, Int(ditto.1) % club.books)
    lines[member + 1][book + 1] = padding.text + "\"" + padding.text
    table.rows[member][book] = none
  }

  text = text_of(lines, format.separator, line_end.text)
  found = table_in(text) catch problem {
    expect not dittos.is_empty() or problem == :no_ratings
    return
  }

  expect found == table
}

test "no text makes it panic" (text: Text) {
  _ = table_in(text) catch _ { return }
}
