import ./tables { Club, table_of }

test "neighbors run from the closest to those with nothing in common" {
  found = neighbors(table_of(["..3", "15.", "51.", "41.", "5.."]), 2)
  expect found.map(neighbor => neighbor.member) == [4, 3, 1, 0]
}

test "no neighbor is listed after one who is further off" (club: Club) {
  found = neighbors(club.table(), 0, each(Measure.as_written, Measure.allowing))
  averages = found.map(near => near.gap.average() else Int.max_value())
  expect averages == averages.sorted()
}

test "with the allowance, those with no offset come last, in the table's order" (club: Club) {
  table = club.table()
  others = List.filled_by(table.rows.size - 1, i => i + 1)
  strangers = others.filter(other => tables.leads(table, 0, other).size < 3)
  found = neighbors(table, 0, :allowing).map(near => near.member)
  expect found[found.size - strangers.size..] == strangers
  expect has_no_offset(table, 0) == (strangers == others)
}
