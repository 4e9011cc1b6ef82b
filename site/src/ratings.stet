// A table of ratings. Its rows are the members and its columns are the books, until it's turned
// around.

// A rating is kept in hundredths, so that sums of half and quarter stars are exact.
pub type Rating = Int where 0 <= it <= 10_000

// A blank is none. It isn't a number, so no sum can take it for a low one.
pub type Row = List<Rating?>

pub data Ratings { row_names: List<Text>, column_names: List<Text>, rows: List<Row> }
  where rows.size == row_names.size
    and rows.size >= 1
    and column_names.size >= 1
    and every row in rows { row.size == column_names.size }

pub spec fn are_distinct(names: [Text]) -> Bool {
  every later in 0..names.size {
    every earlier in 0..later { names[earlier] != names[later] }
  }
}

// Returns the same ratings, with a row for each column.
pub fn Ratings.turned(self) -> Ratings {
  claim result.row_names == @column_names and result.column_names == @row_names
  claim every row in 0..@rows.size {
    every column in 0..@column_names.size { result.rows[column][row] == @rows[row][column] }
  }

  rows = List.filled_by(@column_names.size, column => @rows.map(row => row[column]))
  Ratings { row_names: @column_names, column_names: @row_names, rows }
}

// Returns every rating in the table, without the blanks.
pub fn Ratings.given(self) -> List<Rating> { @rows.flat_map(row => row.filter_map(cell => cell)) }

// The lowest and the highest rating that a club has used. Clubs rate out of 5, 10 or 100.
pub data Scale { lowest: Rating, highest: Rating }

pub fn Ratings.scale(self) -> Scale {
  claim every row in @rows {
    every cell in row {
      if cell is some(rating) { result.lowest <= rating <= result.highest }
    }
  }

  // Each end is a rating that someone gave, so blanks can't stretch the scale.
  claim if any row in @rows {
    any cell in row { cell is not none }
  } {
    @rows.any(row => row.has(some(result.lowest)))
      and @rows.any(row => row.has(some(result.highest)))
  }

  scale_of(@rows.flat_map(row => row))
}

// The lowest and the highest rating in some cells, such as one member's.
pub fn scale_of(cells: [Rating?]) -> Scale {
  claim every cell in cells {
    if cell is some(rating) { result.lowest <= rating <= result.highest }
  }

  claim if cells.any(cell => cell is not none) {
    cells.has(some(result.lowest)) and cells.has(some(result.highest))
  }

  given = cells.filter_map(cell => cell)
  Scale { lowest: given.min() else 0, highest: given.max() else 0 }
}

pub fn Scale.width(self) -> Int { @highest - @lowest }

// How far up the scale a rating is, from 0 to 1.
pub fn Scale.fraction(self, rating: Int) -> F64 {
  if @width() == 0 { 0.5 } else { F64(rating - @lowest) / F64(@width()) }
}

pub fn Scale.unit(self) -> Str {
  if @highest <= 500 { "stars" } else { "points" }
}

// Writes a number of hundredths with no zeros at its end, as in "4" or "3.25".
pub fn show(hundredths: Int) -> Text { "{F64(hundredths) / 100.0}" }

// Divides, and rounds to the nearest whole number. A half goes up, even below zero.
pub fn rounded(total: Int, count: Int) -> Int {
  require count > 0
  claim -count < 2 * (result * count - total) <= count

  (2 * total + count).floor_div(2 * count)
}
