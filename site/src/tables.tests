// Ways for tests to write a table of ratings.
import ./ratings { Rating, Ratings, Row }

// Reads a row such as "5.1", where each digit is a number of stars and a dot is a blank.
pub fn row_of(digits: Str) -> Row {
  digits.bytes.map(digit => Rating.of(100 * try digit.to_digit(10)))
}

// The rows are named A, B and so on, and the columns 1, 2 and so on.
pub fn table_of(rows: [Str]) -> Ratings { named(rows.map(row => row_of(row))) }

fn named(take rows: List<Row>) -> Ratings {
  row_names = List.filled_by(rows.size, index => "{Char(u8(65 + index % 26))}")
  column_names = List.filled_by(rows[0].size, index => "{index + 1}")
  Ratings { row_names, column_names, rows }
}
