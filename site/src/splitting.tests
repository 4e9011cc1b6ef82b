// A split is judged by the table that comes of it.
import ./reading { Problem, Source }
import ./slips { skipped_cells }
import ./tables { table_in }

test "commas, tabs and semicolons all separate cells" {
  separator = each(",", "\t", ";")
  table = table_in(",Dune,Emma\r\nAda,5,\r\n\r\n Bo , ,2\r\n,,\r\n".replace(",", separator))
  expect table.row_names == ["Ada", "Bo"] and table.column_names == ["Dune", "Emma"]
  expect table.rows == [tables.row_of("5."), tables.row_of(".2")]
}

test "a title can have a comma or quotation marks in it" {
  expect table_in("Name, \"Girl, Woman, Other\"\nAda,4").column_names == ["Girl, Woman, Other"]
  expect table_in("\tEat, Pray\t\"Q\" is for Quarry\nAda\t4\t3").column_names
    == ["Eat, Pray", "\"Q\" is for Quarry"]
}

test "commas in titles, names and decimals aren't taken for the separator" {
  separator = each(";", "\t")
  table = table_in("|Eat, Pray, Love\nAda|4,5\nBo\nCy|3,5".replace("|", separator))
  expect table.row_names == ["Ada", "Bo", "Cy"] and table.rows == [[450], [none], [350]]

  // Split at its commas, this gave a rating of 1 that nobody had given.
  text = "|Smith, A|Smith, B\nEat, Pray, 1\nEat, Pray, 2\nEat, Pray, 3|N/A|0"
  expect table_in(text.replace("|", separator)).rows == [[none, none], [none, none], [none, 0]]
}

test "tabs that line up the cells, and a semicolon in a title, aren't taken for the separator" {
  table = table_in(each("Name,\ta,\tb\nAda,\t,\t4", "Name;\ta;\tb\nAda;\t;\t4", ",a; or,b\nAda,,4"))
  expect table.row_names == ["Ada"] and table.rows == [tables.row_of(".4")]
}

test "old Macs' line ends, no-break spaces and a heading on two lines don't hide the separator" {
  table = table_in(
    each(
      "Name;Eat, Pray, Love\rAda;4,5\rBo;2,5\r",
      "Name;Eat, Pray, Love\nAda;\u{a0}4,5\nBo;\u{a0}2,5",
      "\"Book\nMember\";Eat, Pray, Love\nAda;4,5\nBo;2,5",
    )
  )
  expect table.row_names == ["Ada", "Bo"] and table.rows == [[450], [250]]
}

test "a semicolon in a title, and one more in a cell, don't outweigh the real separator" {
  text = "Name|Frankenstein; or The Modern Prometheus|Dune\nAda|4|3\nBo|5|DNF; 2"
  table = table_in(text.replace("|", each("\t", ",")))
  expect table.row_names == ["Ada", "Bo"] and table.rows == [[400, 300], [500, none]]
}

test "blanks beside a quoted cell keep their places" {
  expect table_in("\ta\tb\tc\nAda\t\t\"4\"\t").rows == [tables.row_of(".4.")]
}

test "two stray quotation marks can't swallow the cells between them" {
  expect table_in("Name\ta\tb\nAda\t\"\t4\nBo\t\"\t3\nCy\t1\t2") fails Problem.quotes(2)
  expect table_in("Name,a,b,c\nAda,1,2,3\nBo,\",\",4") fails Problem.quotes(3)
  expect table_in("Name\t\"Salem's Lot\tDune\tThe \"Genius\"\nAda\t4") fails Problem.quotes(1)
}

test "a quoted cell may still begin or end with a separator or a line break" {
  expect table_in("\t\"Dune\t\"\t\"\nEmma\n\"\nAda\t4\t3").column_names == ["Dune", "Emma"]
  expect table_in(",\"\nI, Robot\",\"Emma,\"\nAda,4,3").column_names == ["I, Robot", "Emma,"]
}

test "a sheet with a margin, or a Markdown table, keeps its names" {
  text = each(
    "\tName\tDune\tEmma\n\tAda\t5\t3\n\tBea\t4\t",
    "| Name | Dune | Emma |\n|:---|---:|---|\n| Ada | 5 | 3 |\n| Bea | 4 | |",
  )
  found = reading.read(Source { text })
  table = found.sheet.table
  expect table.row_names == ["Ada", "Bea"] and table.column_names == ["Dune", "Emma"]
  expect table.rows == [[500, 300], [400, none]] and skipped_cells(found).is_empty()
}

test "an empty column isn't skipped if that would make a rating into a name" {
  table = table_in("|Dune\tEmma\n|5\t3\n|4\t4".replace("|", each("\t", "\t\t\t")))
  expect table.row_names == ["Row 2", "Row 3"] and table.column_names == ["Dune", "Emma"]
  expect table.rows == [[500, 300], [400, 400]]
  expect table_in(",Dune,Emma\n,DNF,3\n,0,4").rows == [[none, 300], [0, 400]]
  expect table_in(",Dune,Emma\n,DNF,3\n,,4").row_names == ["Row 2", "Row 3"]
  expect table_in(",,A\n,1,0").rows == [[100, 0]]
}

test "a column with anything in it is no margin, and only Markdown's own dashes are dropped" {
  expect table_in("Name,Notes,Dune\n,shy,5").column_names == ["Notes", "Dune"]
  expect table_in(",Notes,Dune\n,shy,5\nBo,,4").row_names == ["Row 2", "Bo"]
  expect table_in("|Name|a|b|\n|Ada|-|-|\n|Bo|4|-|").row_names == ["Ada", "Bo"]
  expect table_in("Name,a\n-,-\nBo,4").row_names == ["-", "Bo"]
  expect table_in(each(",Dune", "| Name | Dune |\n|---|---|")) fails Problem.no_rows
}
