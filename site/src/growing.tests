import ./tables { Club, table_of }

test "the closest join first, and a group is compared by all of its ratings" {
  // A and C differ by 0.5, B and D by 1, and the two pairs by 26 stars in 8 comparisons.
  tree = grow(table_of(["55", "11", "54", "13"]))
  expect tree.order == [0, 2, 1, 3]
  expect tree.forks.map(fork => (fork.step, fork.height)) == [(0, 50), (2, 325), (1, 100)]
}

test "someone who has read little joins those they agree with, and not those who dislike things" {
  tree = grow(table_of(["1111", "5...", "5555"]))
  expect tree.cut(0).map(basket => basket.members) == [[0], [1, 2]]
}

test "those with no book in common join last, above every other fork" {
  tree = grow(table_of(["..", "51", "15", ".."]))
  expect tree.cut(400).map(basket => basket.members) == [[0], [1, 2], [3]]
  expect tree.forks.map(fork => fork.gap.shared) == [0, 2, 0]
}

test "of two pairs that are as close, the one with more in common joins first" {
  tree = grow(table_of(["5...", "4...", "1111", "2222"]))
  expect tree.forks.map(fork => (fork.step, fork.gap.shared)) == [(1, 1), (2, 4), (0, 4)]
}

test "a 0 is a dislike, and the blank beside it isn't" {
  tree = grow(table_of(["50", "5.", "55", "50"]))
  expect tree.order == [0, 3, 1, 2] and tree.forks.map(fork => fork.height) == [0, 0, 200]
}

test "one member is a tree with no forks" {
  expect grow(table_of(["3"])).cut(0).map(basket => basket.members) == [[0]]
}

test "with the allowance, those who like the same books join, however they mark" {
  tree = grow(table_of(["5454", "3232", "4545", "1323"]), :allowing)
  expect tree.order == [0, 1, 2, 3] and tree.forks.map(fork => fork.height) == [0, 113, 38]
  expect tree.forks.map(fork => (fork.gap.total, fork.gap.shared)) == [(0, 4), (1800, 16), (150, 4)]
  expect grow(table_of(["5454", "2121", "4545", "1323"]), :allowing) == tree
}

test "with the allowance, two books in common only make a rope" {
  table = table_of(["5454", "3232", "4545", "1323", "54.."])
  expect grow(table).cut(0).map(basket => basket.members).has([0, 4])
  expect grow(table, :allowing).forks.map(fork => fork.gap.shared) == [4, 16, 4, 0]
}

// The slow, plain way to compare two groups: list every difference, straight from the table.
fn differences(table: Ratings, left: [Int], right: [Int]) -> List<Int> {
  var found = List<Int>()
  for book in 0..table.column_names.size {
    for a in left.filter_map(member => table.rows[member][book]) {
      for b in right.filter_map(member => table.rows[member][book]) { found.push((a - b).abs()) }
    }
  }

  found
}

// With the allowance, each pair who have three books in common give one rounded sum.
fn plain_gap(table: Ratings, left: [Int], right: [Int], measure: Measure) -> Gap {
  if measure == :as_written {
    found = differences(table, left, right)
    return Gap { total: found.sum(), shared: found.size }
  }

  var total = 0, shared = 0
  for mine in left {
    for theirs in right {
      leads = tables.leads(table, mine, theirs)
      if leads.size < 3 { continue }
      total += tables.half_up(
        leads.sum(lead => (lead * leads.size - leads.sum()).abs()),
        leads.size,
      )
      shared += leads.size
    }
  }

  Gap { total, shared }
}

fn mean(gap: Gap) -> F64 {
  if gap.shared == 0 { F64.infinity() } else { F64(gap.total) / F64(gap.shared) }
}

test "every step joins two groups that are as close as any, and no lower than the last" (
  club: Club,
) {
  (table, measure) = (club.table(), each(Measure.as_written, Measure.allowing))
  tree = grow(table, measure)
  var groups = tree.order.map(member => List.filled(1, member)), last_height = 0
  for step in 0..tree.forks.size {
    place = tree.forks.find_where(fork => fork.step == step) else panic("a step is missing")
    left =
      groups.find_where(group => group.has(tree.order[place])) else panic("a member is missing")
    joined_by = plain_gap(table, groups[left], groups[left + 1], measure)
    distance = mean(joined_by)
    expect tree.forks[place].gap == joined_by
    for a in 0..groups.size {
      for b in 0..a {
        rival = plain_gap(table, groups[a], groups[b], measure)
        expect distance <= mean(rival)
        expect distance < mean(rival) or joined_by.shared >= rival.shared
      }
    }

    height = tree.forks[place].height
    expect height >= last_height
    expect if distance.is_finite() { F64(height) == distance.round() } else { height > 0 }
    last_height = height
    right = groups.remove(left + 1)
    groups[left].append(right)
  }
}

// If a blank stood for any rating, at the bottom or in the middle, then moving all the real ones
// would change the tree.
test "the tree is the same with every rating upside down, wherever that puts the scale" (
  club: Club,
  is_raised: Bool,
) {
  table = club.table()
  top = if is_raised { 10_000 } else { table.scale().highest }
  expect grow(tables.upside_down(table, top)) == grow(table)
  expect grow(tables.upside_down(table, top), :allowing) == grow(table, :allowing)
}

test "a book that just one member has read changes nothing" (
  club: Club,
  pick: Size,
  rating: ratings.Rating,
) {
  table = club.table()
  reader = pick % table.rows.size
  rows = List.filled_by(
    table.rows.size,
    member => table.rows[member] + [if member == reader { some(rating) } else { none }],
  )
  longer = Ratings { ..table, column_names: table.column_names + ["New"], rows }
  expect grow(longer) == grow(table) and grow(longer, :allowing) == grow(table, :allowing)
}

test "with the allowance, moving all of one member's ratings changes no fork" (
  club: Club,
  who: Size,
  amount: Size,
) {
  table = club.table()
  moved = tables.shifted(table, who % table.rows.size, amount)
  expect grow(moved, :allowing) == grow(table, :allowing)
}
