// A table of ratings, with the marks that say who did not finish which book.
import ./ratings { Ratings }

// dnf[row][column] says whether that cell is marked DNF. The marks are kept beside the table, so
// the trees and the labels, which are only given the table, can't depend on them.
pub data Sheet { table: Ratings, dnf: List<List<Bool>> }
  where dnf.size == table.rows.size and every row in dnf { row.size == table.column_names.size }

pub fn Sheet.turned(self) -> Sheet {
  claim result.table == @table.turned()
  claim every row in 0..@table.rows.size {
    every column in 0..@table.column_names.size { result.dnf[column][row] == @dnf[row][column] }
  }

  dnf = List.filled_by(@table.column_names.size, column => @dnf.map(row => row[column]))
  Sheet { table: @table.turned(), dnf }
}
