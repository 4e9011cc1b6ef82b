import ./tables { Club, half_up, sheet_of, with_marks }

fn figures(found: [Guess]) -> List<(Int, Int, Int)> {
  found.map(guess => (guess.book, guess.rating, guess.raters))
}

test "a harsh friend's 3 is high praise, and a guess can be off the scale" {
  expect figures(best(sheet_of(["534...", "312324"]), 0, [0, 1])) == [(5, 600, 1), (3, 500, 1)]
  expect figures(best(sheet_of(["534..x", "312324"]), 0, [0, 1])) == [(3, 500, 1)]
}

test "a mate with no offset has no say, and nor has anyone outside the basket" {
  given = sheet_of(["534..", "3123.", "53.15", "53415"])
  expect figures(best(given, 0, [0, 1, 2])) == [(3, 500, 1)]
}

test "a moved rating's half goes up, whichever way it's moved" {
  given = sheet_of(["11111114.4", "111111154."])
  expect figures(best(given, 0, [0, 1])) == [(8, 388, 1)]
  expect figures(best(given, 1, [0, 1])) == [(9, 413, 1)]
}

test "of equal guesses, the one from more ratings is first, and then the table's order" {
  given = sheet_of(["135....", "1355555", "135..5."])
  expect best(given, 0, [0, 1, 2]).map(found => found.book) == [5, 3, 4]
}

// The slow, plain way, from the rules in README.md.
fn plain_best(given: Sheet, member: Int, basket: [Int]) -> List<(Int, Int, Int)> {
  own = given.table.rows[member].filter_map(cell => cell).map(rating => Int(rating))
  var ranked = List<(Int, Int, Int)>()
  for book, cell in given.table.rows[member] {
    if cell is not none or given.dnf[member][book] { continue }
    var on_own_scale = List<Int>()
    for mate in basket {
      leads = tables.leads(given.table, mate, member)
      if leads.size >= 3 and given.table.rows[mate][book] is some(rating) {
        on_own_scale.push(half_up(rating * leads.size - leads.sum(), leads.size))
      }
    }

    if on_own_scale.is_empty() { continue }
    guess = half_up(on_own_scale.sum(), on_own_scale.size)
    if 3 * guess >= (own.min() else 0) + 2 * (own.max() else 0) {
      ranked.push((-guess, -on_own_scale.size, book))
    }
  }

  ranked.sorted()[..min(ranked.size, 3)].map(entry => (entry.2, -entry.0, -entry.1))
}

test "the guesses are those of a plain model" (club: Club, is_given_up: [Bool; 12]) {
  given = with_marks(club.table(), is_given_up)
  basket = List.filled_by(given.table.rows.size, member => member).filter(member => member % 4 != 3)
  for member in basket {
    expect figures(best(given, member, basket)) == plain_best(given, member, basket)
  }
}

test "moving all of one member's ratings changes no book that's suggested to anyone" (
  club: Club,
  who: Size,
  amount: Size,
) {
  table = club.table()
  given = with_marks(table, [false; 12])
  shifted = Sheet { ..given, table: tables.shifted(table, who % table.rows.size, amount) }
  everyone = List.filled_by(table.rows.size, member => member)
  for member in everyone {
    expect best(shifted, member, everyone).map(found => found.book)
      == best(given, member, everyone).map(found => found.book)
  }
}
