// Ways for tests to write a table of ratings.
import ./ratings { Rating, Ratings, Row }

// Reads a row such as "5.1", where each digit is a number of stars and a dot is a blank.
pub fn row_of(digits: Str) -> Row {
  digits.bytes.map(digit => Rating.of(100 * try digit.to_digit(10)))
}

// The rows are named A, B and so on, and the columns 1, 2 and so on.
pub fn table_of(rows: [Str]) -> Ratings { named(rows.map(row => row_of(row))) }

// A table for generated tests, with few enough values that ties and blanks are common.
pub type Stars = Int where 1 <= it <= 5
pub data Reader { ratings: [Stars?; 4] }

pub fn generated_table(first: Reader, others: [Reader]) -> Ratings {
  readers = [first] + others[..min(others.size, 11)]
  named(readers.map(reader => reader.ratings.map(stars => Rating.of(100 * try stars))))
}

fn named(take rows: List<Row>) -> Ratings {
  row_names = List.filled_by(rows.size, index => "{Char(u8(65 + index % 26))}")
  column_names = List.filled_by(rows[0].size, index => "{index + 1}")
  Ratings { row_names, column_names, rows }
}
