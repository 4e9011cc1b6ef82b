import ./tables { Club, table_of }

test "the closest join first, and a group is compared by all of its ratings" {
  // A and C differ by 0.5, B and D by 1, and the two pairs by 26 stars in 8 comparisons.
  tree = grow(table_of(["55", "11", "54", "13"]))
  expect tree.order == [0, 2, 1, 3]
  expect tree.forks.map(fork => (fork.step, fork.height)) == [(0, 50), (2, 325), (1, 100)]
}

test "someone who has read little joins those they agree with, and not those who dislike things" {
  tree = grow(table_of(["1111", "5...", "5555"]))
  expect tree.cut(0).map(basket => basket.members) == [[0], [1, 2]]
}

test "those with no book in common join last, above every other fork" {
  tree = grow(table_of(["..", "51", "15", ".."]))
  expect tree.cut(400).map(basket => basket.members) == [[0], [1, 2], [3]]
  expect tree.forks.map(fork => fork.gap.shared) == [0, 2, 0]
}

test "one member is a tree with no forks" {
  expect grow(table_of(["3"])).cut(0).map(basket => basket.members) == [[0]]
}

// The slow, plain way to compare two groups: list every difference, straight from the table.
fn differences(table: Ratings, left: [Int], right: [Int]) -> List<Int> {
  var found = List<Int>()
  for book in 0..table.column_names.size {
    for a in left.filter_map(member => table.rows[member][book]) {
      for b in right.filter_map(member => table.rows[member][book]) { found.push((a - b).abs()) }
    }
  }

  found
}

fn mean(numbers: [Int]) -> F64 {
  if numbers.is_empty() { F64.infinity() } else { F64(numbers.sum()) / F64(numbers.size) }
}

test "every step joins two groups that are as close as any, and no lower than the last" (
  club: Club,
) {
  table = club.table()
  tree = grow(table)
  var groups = tree.order.map(member => List.filled(1, member)), last_height = 0
  for step in 0..tree.forks.size {
    place = tree.forks.find_where(fork => fork.step == step) else panic("a step is missing")
    left =
      groups.find_where(group => group.has(tree.order[place])) else panic("a member is missing")
    distance = mean(differences(table, groups[left], groups[left + 1]))
    for a in 0..groups.size {
      for b in 0..a {
        expect distance <= mean(differences(table, groups[a], groups[b]))
      }
    }

    height = tree.forks[place].height
    expect height >= last_height
    expect if distance.is_finite() { F64(height) == distance.round() } else { height > 0 }
    last_height = height
    right = groups.remove(left + 1)
    groups[left].append(right)
  }
}
