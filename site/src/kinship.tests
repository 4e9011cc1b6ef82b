import ./tables { Club, table_of }

test "neighbors run from the closest to those with nothing in common" {
  found = neighbors(table_of(["..3", "15.", "51.", "41.", "5.."]), 2)
  expect found.map(neighbor => neighbor.member) == [4, 3, 1, 0]
}

test "no neighbor is listed after one who is further off" (club: Club) {
  found = neighbors(club.table(), 0, each(Measure.as_written, Measure.allowing))
  averages = found.map(near => near.gap.average() else Int.max_value())
  expect averages == averages.sorted()
}

test "with the allowance, those with no offset come last, in the table's order" (club: Club) {
  table = club.table()
  others = List.filled_by(table.rows.size - 1, i => i + 1)
  strangers = others.filter(other => tables.leads(table, 0, other).size < 3)
  found = neighbors(table, 0, :allowing).map(near => near.member)
  expect found[found.size - strangers.size..] == strangers
  expect has_no_offset(table, 0) == (strangers == others)
}

test "suggestions are the basket's favorites among a member's blanks" {
  given = tables.sheet_of(["5.....", "5453.5", "54.3.5", "111151"])
  expect suggestions(given, 0, [0, 1, 2]).map(found => found.book) == [5, 2, 1]
  expect suggestions(given, 0, [0]).is_empty()
}

test "a DNF only keeps a book from the member who wrote it" {
  given = tables.sheet_of(["1x.", "1.x", "155"])
  expect suggestions(given, 0, [0, 1, 2]).map(found => found.book) == [2]
  expect suggestions(given, 1, [0, 1, 2]).map(found => found.book) == [1]
}

test "the suggestions are the best three that a member has neither rated nor given up" (
  club: Club,
  is_given_up: [Bool; 12],
) {
  table = club.table()
  marked = tables.with_marks(table, is_given_up)
  (lowest, highest) = (table.given().min() else 0, table.given().max() else 0)
  everyone = List.filled_by(table.rows.size, member => member)
  for member in everyone {
    var ranked = List<(Int, Int, Int)>()
    for book, own in table.rows[member] {
      given = table.rows.filter_map(row => row[book]).map(rating => Int(rating))
      if own is not none or is_given_up[book] or given.is_empty() { continue }
      average = (2 * given.sum() + given.size) / (2 * given.size)
      if 3 * average >= lowest + 2 * highest { ranked.push((-average, -given.size, book)) }
    }

    expect suggestions(marked, member, everyone).map(found => found.book)
      == ranked.sorted()[..min(ranked.size, 3)].map(entry => entry.2)
  }
}
