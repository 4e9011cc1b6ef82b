// Shows a table as it was read, so that a slip can be seen before it grows into a tree.
import fields
import unicode
import extra/data_table
import ./ratings { Rating, Ratings, show }
import ./slips { Slip, Stray }
import ./words { Subject }

data Line { name: Text, cells: List<Text> }
Line is fields.Fields

fn lines_of(table: Ratings) -> List<Line> {
  List.filled_by(table.rows.size, index => Line {
    name: table.row_names[index],
    cells: table.rows[index].map(cell => cell.map(rating => show(rating)) else ""),
  })
}

// A book's column is named by its place, since the books aren't fields of a type.
fn columns_of(table: Ratings) -> List<data_table.Column> {
  var columns: List<data_table.Column> = [data_table.column("name", "Member", sortable: false)]
  for index, title in table.column_names {
    columns.push(
      data_table.column("{index}", title, sortable: false, numeric: true, has_data: false)
    )
  }

  columns
}

// Whether a title could wrap onto most of the preview's height.
fn is_tall(title: Str) -> Bool { unicode.display_width(title) > 48 }

fn Line.cell(self, field: Str) -> Str {
  if field.to_int() is some(index) { @cells.get(index) else "" } else { @name }
}

fn summary(table: Ratings) -> Text {
  (members, books, given) = (table.rows.size, table.column_names.size, table.given().size)
  scale = table.scale()
  "{members.with_noun("member", "members")} and {books.with_noun("book", "books")}, with "
    + "{given.with_noun("rating", "ratings")} from {show(scale.lowest)} to {show(scale.highest)} "
    + "and {(members * books - given).with_noun("blank", "blanks")}."
}

fn first_few<T>(all: [T]) -> [T] { all[..min(all.size, 3)] }

fn warning(slip: Slip, table: Ratings) -> Text {
  match slip {
    :wrong_headings => warning_of_headings
    :strays(top, above) => warning_of_strays(top, above, table)
    :unrated(subject, names, needs_tabs) => warning_of_unrated(subject, names, needs_tabs)
    :skipped(texts) => warning_of_skipped(texts)
  }
}

const warning_of_headings = "Ratings may be under the wrong headings, since no other line has the "
  + "same number of cells as the top line. Is a heading missing, or does a title need quotation "
  + "marks?"

fn warning_of_strays(top: Rating, strays: [Stray], table: Ratings) -> Text {
  examples = first_few(strays).map(stray => {
    "{table.row_names[stray.member]} gave {table.column_names[stray.book]} {show(stray.rating)}"
  })

  "Counted as written: {strays.size.with_noun("rating", "ratings")} above {show(top)}, "
    + "unlike most. {examples.join("; ")}."
}

fn warning_of_unrated(subject: Subject, names: [Text], needs_tabs: Str?) -> Text {
  examples = first_few(names).map(name => "“{name}”")
  var text = "{names.size.with_noun("{subject.one} has", "{subject.many} have")} no ratings"
  text += "{if names.size > examples.size { ", such as" } else { ":" }} {examples.join(", ")}."
  if subject == :books {
    text += " A link will hold {if names.size == 1 { "its title" } else { "their titles" }}."
  }

  if needs_tabs is some(line) {
    text += " “{line}” looks like a line parted by commas. The line needs tabs, like the others."
  }

  text
}

fn warning_of_skipped(skipped: [Text]) -> Text {
  examples = first_few(skipped).map(text => "“{unicode.truncate(text, 20)}”")
  "Counted as blank: {skipped.size.with_noun("cell that isn't a rating", "cells that aren't ratings")}, "
    + "such as {examples.join(", ")}."
}

pub view Preview(as_read: Ratings, slips: [Slip]) {
  live lines = lines_of(as_read)
  live columns = columns_of(as_read)
  live table = data_table.table(@lines, line => line.name, @columns, is_paged: false)

  <p class="summary" role="status">{summary(as_read)}</p>
  for i, slip in slips key i { <p class="alert warning">{warning(slip, as_read)}</p> }
  <data_table.Table
    table={@table}
    label="The ratings as they were read"
    cards={false}
    class="preview"
    class.tall-headings={as_read.column_names.any(title => is_tall(title))}
  >
    view cell(line, field) { {line.cell(field)} }
  </data_table.Table>
}
