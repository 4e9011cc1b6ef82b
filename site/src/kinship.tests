import ./tables { Club, table_of }

test "neighbors run from the closest to those with nothing in common" {
  found = neighbors(table_of(["..3", "15.", "51.", "41.", "5.."]), 2)
  expect found.map(neighbor => neighbor.member) == [4, 3, 1, 0]
}

test "no neighbor is listed after one who is further off" (club: Club) {
  averages = neighbors(club.table(), 0).map(near => near.gap.average() else Int.max_value())
  expect averages == averages.sorted()
}

test "suggestions are the basket's favorites among a member's blanks" {
  table = table_of(["5.....", "5453.5", "54.3.5", "111151"])
  expect suggestions(table, 0, [0, 1, 2]).map(found => found.book) == [5, 2, 1]
  expect suggestions(table, 0, [0]).is_empty()
}
