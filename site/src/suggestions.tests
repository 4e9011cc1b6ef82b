import ./tables { Club, half_up, sheet_of, with_marks }

fn books(given: Sheet, member: Int, basket: [Int], measure: Measure) -> List<Int> {
  best(given, member, basket, measure).map(found => found.book)
}

test "suggestions are the basket's favorites among a member's blanks" {
  given = sheet_of(["5.....", "5453.5", "54.3.5", "111151"])
  expect books(given, 0, [0, 1, 2], :as_written) == [5, 2, 1]
  expect books(given, 0, [0], :as_written).is_empty()
}

test "a DNF only keeps a book from the member who wrote it" {
  given = sheet_of(["1x.", "1.x", "155"])
  expect books(given, 0, [0, 1, 2], :as_written) == [2]
  expect books(given, 1, [0, 1, 2], :as_written) == [1]
}

test "the suggestions are the best three that a member has neither rated nor given up" (
  club: Club,
  is_given_up: [Bool; 12],
) {
  table = club.table()
  marked = with_marks(table, is_given_up)
  (lowest, highest) = (table.given().min() else 0, table.given().max() else 0)
  everyone = List.filled_by(table.rows.size, member => member)
  for member in everyone {
    var ranked = List<(Int, Int, Int)>()
    for book, own in table.rows[member] {
      given = table.rows.filter_map(row => row[book]).map(rating => Int(rating))
      if own is not none or is_given_up[book] or given.is_empty() { continue }
      average = (2 * given.sum() + given.size) / (2 * given.size)
      if 3 * average >= lowest + 2 * highest { ranked.push((-average, -given.size, book)) }
    }

    expect books(marked, member, everyone, :as_written)
      == ranked.sorted()[..min(ranked.size, 3)].map(entry => entry.2)
  }
}

// Each book that's suggested with the allowance, with its guess and how many ratings that's from.
fn guesses(given: Sheet, member: Int, basket: [Int]) -> List<(Int, Int, Int)> {
  best(given, member, basket, :allowing)
    .map(found => (found.book, found.tally.average(), found.tally.raters))
}

test "a harsh friend's 3 is high praise, and a guess can be off the scale" {
  expect guesses(sheet_of(["534...", "312324"]), 0, [0, 1]) == [(5, 600, 1), (3, 500, 1)]
  expect guesses(sheet_of(["534..x", "312324"]), 0, [0, 1]) == [(3, 500, 1)]
}

test "a mate with no offset has no say, and nor has anyone outside the basket" {
  given = sheet_of(["534..", "3123.", "53.15", "53415"])
  expect guesses(given, 0, [0, 1, 2]) == [(3, 500, 1)]
}

test "a moved rating's half goes up, whichever way it's moved" {
  given = sheet_of(["11111114.4", "111111154."])
  expect guesses(given, 0, [0, 1]) == [(8, 388, 1)]
  expect guesses(given, 1, [0, 1]) == [(9, 413, 1)]
}

test "of equal guesses, the one from more ratings is first, and then the table's order" {
  given = sheet_of(["135....", "1355555", "135..5."])
  expect books(given, 0, [0, 1, 2], :allowing) == [5, 3, 4]
}

// The slow, plain way, from the rules in README.md.
fn plain_guesses(given: Sheet, member: Int, basket: [Int]) -> List<(Int, Int, Int)> {
  own = given.table.rows[member].filter_map(cell => cell).map(rating => Int(rating))
  var ranked = List<(Int, Int, Int)>()
  for book, cell in given.table.rows[member] {
    if cell is not none or given.dnf[member][book] { continue }
    var on_own_scale = List<Int>()
    for mate in basket {
      leads = tables.leads(given.table, mate, member)
      if leads.size >= 3 and given.table.rows[mate][book] is some(rating) {
        on_own_scale.push(half_up(rating * leads.size - leads.sum(), leads.size))
      }
    }

    if on_own_scale.is_empty() { continue }
    guess = half_up(on_own_scale.sum(), on_own_scale.size)
    if 3 * guess >= (own.min() else 0) + 2 * (own.max() else 0) {
      ranked.push((-guess, -on_own_scale.size, book))
    }
  }

  ranked.sorted()[..min(ranked.size, 3)].map(entry => (entry.2, -entry.0, -entry.1))
}

test "the guesses are those of a plain model" (club: Club, is_given_up: [Bool; 12]) {
  given = with_marks(club.table(), is_given_up)
  basket = List.filled_by(given.table.rows.size, member => member).filter(member => member % 4 != 3)
  for member in basket {
    expect guesses(given, member, basket) == plain_guesses(given, member, basket)
  }
}

test "moving all of one member's ratings changes no book that's suggested to anyone" (
  club: Club,
  who: Size,
  amount: Size,
) {
  table = club.table()
  given = with_marks(table, [false; 12])
  shifted = Sheet { ..given, table: tables.shifted(table, who % table.rows.size, amount) }
  everyone = List.filled_by(table.rows.size, member => member)
  for member in everyone {
    expect books(shifted, member, everyone, :allowing) == books(given, member, everyone, :allowing)
  }
}
