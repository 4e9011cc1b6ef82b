import ./tables { Club, table_of }

fn label_of(table: Ratings, members: [Int]) -> Label { label(table, members, table.scale()) }

fn books(traits: [Trait]) -> List<Int> { traits.map(found => found.book) }

test "a label has the books that a basket rated higher and lower, with the strongest first" {
  found = label_of(table_of(["45131", "45231", "31532", "31532"]), [0, 1])
  expect books(found.higher) == [1, 0] and books(found.lower) == [2, 4]
  expect found.lower[0].inside.average() == 150 and found.lower[0].outside.average() == 500
}

test "one member's passion isn't a label, however strong" {
  expect books(label_of(table_of(["54", ".4", "13"]), [0, 1]).higher) == [1]
  expect not label_of(table_of(["51", "15"]), [0]).sets_apart()
}

test "a book that a basket skipped isn't one that it disliked" {
  expect not label_of(table_of([".51", ".51", "...", "551"]), [0, 1, 2]).sets_apart()
  expect not label_of(table_of(["51", "51", ".1", "51"]), [0, 1, 2]).sets_apart()
}

test "a book that the others skipped isn't one that they disliked" {
  expect not label_of(table_of(["51", "51", ".1"]), [0, 1]).sets_apart()
}

test "half a star stands out, and a third of one doesn't" {
  found = label_of(table_of(["551", "441", ".41", "441"]), [0, 1, 2])
  expect books(found.higher) == [0]
}

test "what stands out depends on the club's scale, which a 0 widens and a blank doesn't" {
  expect books(label_of(table_of(["92", "92", "82"]), [0, 1]).higher) == [0]
  expect books(label_of(table_of(["92", "9.", "8."]), [0, 1]).higher) == [0]
  expect not label_of(table_of(["92", "90", "8."]), [0, 1]).sets_apart()
}

test "a 0 is a rating, so two of them can make a label" {
  expect books(label_of(table_of(["00", "0.", "55"]), [0, 1]).lower) == [0]
}

test "a difference that many people stand behind beats a slightly larger one that few do" {
  found = label_of(table_of(["54", "54", ".4", ".4", "11", ".1", ".1"]), [0, 1, 2, 3])
  expect books(found.higher) == [1, 0]
}

test "a label has at most three books that are higher, and two that are lower" {
  found = label_of(table_of(["5555111", "5555111", "1111555"]), [0, 1])
  expect books(found.higher) == [0, 1, 2] and books(found.lower) == [4, 5]
}

test "a member who has rated nothing changes no label, whichever side they're on" (club: Club) {
  table = club.table()
  newcomer = table.rows.size
  with_newcomer = Ratings {
    ..table,
    row_names: table.row_names + ["New"],
    rows: table.rows + [List<ratings.Rating?>.filled(club.books, none)],
  }

  expect label_of(with_newcomer, [0, 1]) == label_of(table, [0, 1])
  expect label_of(with_newcomer, [0, 1, newcomer]) == label_of(table, [0, 1])
}

fn favorite_of(rows: [Str], members: [Int]) -> Int? {
  label_of(table_of(rows), members).favorite?.book
}

test "the favorite has the basket's highest average, whatever the others thought of it" {
  expect favorite_of(["12", "13", "55"], [0, 1]) == 1
  expect favorite_of(["45", "45", "15"], [0, 1]) == 1
  expect favorite_of(["45", "45", "5."], [0, 1]) == 1
  expect favorite_of(["00", "00"], [0, 1]) == 0
}

test "a tie for favorite goes to more ratings in the basket, and then to the table's order" {
  expect favorite_of(["555", "555", ".55", "5.5", "5.."], [0, 1, 2]) == 1
}

test "a blank doesn't drag a favorite down, and a 0 does" {
  expect favorite_of(["45", "45", "4."], [0, 1, 2]) == 1
  expect favorite_of(["45", "45", "40"], [0, 1, 2]) == 0
}

test "one member's passion isn't a favorite" {
  expect favorite_of(["54", ".4", "51"], [0, 1]) == 1
  expect favorite_of(["5.", ".4", "54"], [0, 1]) is none
  expect favorite_of(["51", "51"], [0]) is none
}

test "the favorite is the one that a plain model picks" (club: Club, is_inside: [Bool; 30]) {
  table = club.table()
  members = List.filled_by(table.rows.size, member => member).filter(member => is_inside[member])
  var running = List<(Int, Tally)>()
  for book in 0..club.books {
    given = members.filter_map(member => table.rows[member][book]).map(rating => Int(rating))
    if given.size >= 2 {
      running.push((book, Tally { total: given.sum(), raters: given.size }))
    }
  }

  // Every count up to 30 divides this, so the scaled averages are exact.
  multiple = 2_329_089_562_800
  running.sort_by(
    ((book, tally)) => (-tally.total * (multiple / tally.raters), -tally.raters, book)
  )
  expect label_of(table, members).favorite.map(best => (best.book, best.inside)) == running.first()
}
