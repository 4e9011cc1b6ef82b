// Ways for tests to write a table of ratings.
import unicode
import ./ratings { Rating, Ratings, Row, show }
import ./reading { Source }
import ./sheet { Sheet }

// Reads a row such as "5.1", where each digit is a number of stars and a dot is a blank.
pub fn row_of(digits: Str) -> Row {
  digits.bytes.map(digit => Rating.of(100 * try digit.to_digit(10)))
}

// The rows are named A to Z and then AA, and the columns 1, 2 and so on.
pub fn table_of(rows: [Str]) -> Ratings { named(rows.map(row => row_of(row))) }

// As `table_of`, where an x is a DNF.
pub fn sheet_of(rows: [Str]) -> Sheet {
  Sheet { table: table_of(rows), dnf: rows.map(row => row.bytes.map(cell => cell == 'x')) }
}

// The table that a paste is read as.
pub fn table_in(text: Str) -> Ratings { reading.read(Source { text }).sheet.table }

// Marks every blank of the books that were given up as a DNF.
pub fn with_marks(table: Ratings, is_given_up: [Bool]) -> Sheet {
  dnf = table.rows.map(
    row => List.filled_by(row.size, book => row[book] is none and is_given_up[book])
  )
  Sheet { table, dnf }
}

// A table's lines as a spreadsheet has them, with `corner` over the names. `spell` writes a cell,
// and is also given its member and its book.
pub fn lines_spelled(
  table: Ratings,
  corner: Str,
  spell: fn(Rating?, Int, Int) -> Text,
) -> List<List<Text>> {
  var lines: List<List<Text>> = [["{corner}"] + table.column_names]
  for member, row in table.rows {
    cells = List.filled_by(row.size, book => spell(row[book], member, book))
    lines.push([table.row_names[member]] + cells)
  }

  lines
}

pub fn lines_of(table: Ratings, corner: Str = "Name", blank: Str = "") -> List<List<Text>> {
  lines_spelled(table, corner, (cell, _, _) => rating_or(cell, blank))
}

pub fn rating_or(cell: Rating?, blank: Str) -> Text { cell.map(rating => show(rating)) else blank }

pub fn text_of(lines: [List<Text>], separator: Str = "\t", line_end: Str = "\n") -> Text {
  lines.map(line => line.join(separator)).join(line_end)
}

// The ways that clubs rate, in hundredths. The coarse ones make ties common, and the finest puts
// forks a hundredth apart.
pub table Marking | lowest: Int | step: Int | choices: Int {
  whole_stars     | 100         | 100       | 5
  yes_or_no       | 0           | 100       | 2
  half_stars      | 0           | 50        | 11
  out_of_ten      | 0           | 100       | 11
  out_of_hundred  | 0           | 100       | 101
  hundredths      | 0           | 1         | 9
}

pub type Mark = Int where 0 <= it <= 100
pub type BookCount = Int where 1 <= it <= 12
pub data Reader { marks: [Mark?; 12] }

// A club for generated tests, with up to 12 books and 30 members. In a sparse one, each member
// skips two books in three, so that many have none in common.
pub data Club {
  marking: Marking,
  books: BookCount,
  is_sparse: Bool,
  first: Reader,
  others: List<Reader>,
}

pub fn Club.table(self) -> Ratings {
  readers = [@first] + @others[..min(@others.size, 29)]
  named(List.filled_by(readers.size, member => List.filled_by(@books, book => {
    if @is_sparse and (member + book) % 3 != 0 { return none }
    mark = try readers[member].marks[book]
    Rating.of(@marking.lowest + mark % @marking.choices * @marking.step)
  })))
}

// What long names are made of: words, capitals, the widest letters, the thinnest, and another
// script.
pub const phrases: List<Text> = [
  "The Wheel of Time ", "WOMEN WHO ROW ", "WM", "ill it lilt ", "ハリー・ポッター",
]

// Names of about `length` columns, which only differ in their last letter.
pub fn series(phrase: Str, length: Int, count: Int) -> List<Text> {
  opening = unicode.truncate(phrase.repeat(length), length - 1, ellipsis: "")
  List.filled_by(count, index => "{opening}{Char(u8(65 + index))}")
}

// Swaps likes for dislikes, by taking each rating from `top`.
pub fn upside_down(table: Ratings, top: Int) -> Ratings {
  Ratings { ..table, rows: table.rows.map(row => row.map(cell => Rating.of(top - try cell))) }
}

// Moves all of one member's ratings by the same amount. `pick` chooses it from those that keep them
// between 0 and 100.
pub fn shifted(table: Ratings, member: Int, pick: Size) -> Ratings {
  own = table.rows[member].filter_map(cell => cell)
  (lowest, highest) = (own.min() else 0, own.max() else 0)
  amount = pick % (10_001 - highest + lowest) - lowest
  var rows = table.rows
  rows[member] = rows[member].map(cell => Rating.of(amount + try cell))
  Ratings { ..table, rows }
}

// How much higher one member rated each book than another did, where both rated it.
pub fn leads(table: Ratings, mine: Int, theirs: Int) -> List<Int> {
  books = List.filled_by(table.column_names.size, book => book)
  books.filter_map(book => Int(try table.rows[mine][book]) - try table.rows[theirs][book])
}

// Rounds with halves up, in a way that the page doesn't.
pub fn half_up(total: Int, count: Int) -> Int {
  (F64(total) / F64(count) + 0.5).floor().to_int() else panic("there was nothing to divide by")
}

fn named(take rows: List<Row>) -> Ratings {
  row_names =
    List.filled_by(rows.size, index => "{Char(u8(65 + index % 26))}".repeat(index / 26 + 1))
  column_names = List.filled_by(rows[0].size, index => "{index + 1}")
  Ratings { row_names, column_names, rows }
}
