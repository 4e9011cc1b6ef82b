// Shows a table as it was read, so that a slip can be seen before it grows into a tree.
import fields
import unicode
import extra/data_table
import ./ratings { Ratings, show }
import ./reading { Reading }

data Line { name: Text, cells: List<Text> }
Line is fields.Fields

fn lines_of(table: Ratings) -> List<Line> {
  List.filled_by(table.rows.size, index => Line {
    name: table.row_names[index],
    cells: table.rows[index].map(cell => cell.map(rating => show(rating)) else ""),
  })
}

// A book's column is named by its place, since the books aren't fields of a type.
fn columns_of(table: Ratings) -> List<data_table.Column> {
  var columns: List<data_table.Column> = [data_table.column("name", "Member", sortable: false)]
  for index, title in table.column_names {
    columns.push(
      data_table.column("{index}", title, sortable: false, numeric: true, has_data: false)
    )
  }

  columns
}

fn Line.cell(self, field: Str) -> Str {
  if field.to_int() is some(index) { @cells.get(index) else "" } else { @name }
}

fn summary(table: Ratings) -> Text {
  (members, books, given) = (table.rows.size, table.column_names.size, table.given().size)
  scale = table.scale()
  "{members.with_noun("member", "members")} and {books.with_noun("book", "books")}, with "
    + "{given.with_noun("rating", "ratings")} from {show(scale.lowest)} to {show(scale.highest)} "
    + "and {(members * books - given).with_noun("blank", "blanks")}."
}

fn warning(skipped: [Text]) -> Text {
  examples = skipped[..min(skipped.size, 3)].map(text => "“{unicode.truncate(text, 20)}”")
  "Counted as blank: {skipped.size.with_noun("cell that isn't a rating", "cells that aren't ratings")}, "
    + "such as {examples.join(", ")}."
}

pub view Preview(found: Reading) {
  live lines = lines_of(found.table)
  live columns = columns_of(found.table)
  live table = data_table.table(@lines, line => line.name, @columns, is_paged: false)

  <p class="summary" role="status">{summary(found.table)}</p>
  if not found.skipped.is_empty() { <p class="alert warning">{warning(found.skipped)}</p> }
  <data_table.Table
    table={@table}
    label="The ratings as they were read"
    cards={false}
    class="preview"
  >
    view cell(line, field) { {line.cell(field)} }
  </data_table.Table>
}
