import ./tables { Club, table_of }

test "the closest join first, and a group is compared by all of its ratings" {
  // A and C differ by 0.5, B and D by 1, and the two pairs by 26 stars in 8 comparisons.
  tree = grow(table_of(["55", "11", "54", "13"]))
  expect tree.order == [0, 2, 1, 3]
  expect tree.forks.map(fork => (fork.step, fork.height)) == [(0, 50), (2, 325), (1, 100)]
}

test "someone who has read little joins those they agree with, and not those who dislike things" {
  tree = grow(table_of(["1111", "5...", "5555"]))
  expect tree.cut(0).map(basket => basket.members) == [[0], [1, 2]]
}

test "those with no book in common join last, above every other fork" {
  tree = grow(table_of(["..", "51", "15", ".."]))
  expect tree.cut(400).map(basket => basket.members) == [[0], [1, 2], [3]]
  expect tree.forks.map(fork => fork.gap.shared) == [0, 2, 0]
}

test "of two pairs that are as close, the one with more in common joins first" {
  tree = grow(table_of(["5...", "4...", "1111", "2222"]))
  expect tree.forks.map(fork => (fork.step, fork.gap.shared)) == [(1, 1), (2, 4), (0, 4)]
}

test "a 0 is a dislike, and the blank beside it isn't" {
  tree = grow(table_of(["50", "5.", "55", "50"]))
  expect tree.order == [0, 3, 1, 2] and tree.forks.map(fork => fork.height) == [0, 0, 200]
}

test "one member is a tree with no forks" {
  expect grow(table_of(["3"])).cut(0).map(basket => basket.members) == [[0]]
}

// The slow, plain way to compare two groups: list every difference, straight from the table.
fn differences(table: Ratings, left: [Int], right: [Int]) -> List<Int> {
  var found = List<Int>()
  for book in 0..table.column_names.size {
    for a in left.filter_map(member => table.rows[member][book]) {
      for b in right.filter_map(member => table.rows[member][book]) { found.push((a - b).abs()) }
    }
  }

  found
}

fn mean(numbers: [Int]) -> F64 {
  if numbers.is_empty() { F64.infinity() } else { F64(numbers.sum()) / F64(numbers.size) }
}

test "every step joins two groups that are as close as any, and no lower than the last" (
  club: Club,
) {
  table = club.table()
  tree = grow(table)
  var groups = tree.order.map(member => List.filled(1, member)), last_height = 0
  for step in 0..tree.forks.size {
    place = tree.forks.find_where(fork => fork.step == step) else panic("a step is missing")
    left =
      groups.find_where(group => group.has(tree.order[place])) else panic("a member is missing")
    joined_by = differences(table, groups[left], groups[left + 1])
    distance = mean(joined_by)
    expect tree.forks[place].gap == Gap { total: joined_by.sum(), shared: joined_by.size }
    for a in 0..groups.size {
      for b in 0..a {
        rival = differences(table, groups[a], groups[b])
        expect distance <= mean(rival)
        expect distance < mean(rival) or joined_by.size >= rival.size
      }
    }

    height = tree.forks[place].height
    expect height >= last_height
    expect if distance.is_finite() { F64(height) == distance.round() } else { height > 0 }
    last_height = height
    right = groups.remove(left + 1)
    groups[left].append(right)
  }
}

// If a blank stood for any rating, at the bottom or in the middle, then moving all the real ones
// would change the tree.
test "the tree is the same with every rating upside down, wherever that puts the scale" (
  club: Club,
  is_raised: Bool,
) {
  table = club.table()
  top = if is_raised { 10_000 } else { table.scale().highest }
  expect grow(tables.upside_down(table, top)) == grow(table)
}

test "a book that just one member has read changes nothing" (
  club: Club,
  pick: Size,
  rating: ratings.Rating,
) {
  table = club.table()
  reader = pick % table.rows.size
  rows = List.filled_by(
    table.rows.size,
    member => table.rows[member] + [if member == reader { some(rating) } else { none }],
  )
  expect grow(Ratings { ..table, column_names: table.column_names + ["New"], rows }) == grow(table)
}
