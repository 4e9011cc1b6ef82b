fn tree_with(heights: [Int]) -> Tree {
  order = List.filled_by(heights.size + 1, place => heights.size - place)
  forks = List.filled_by(heights.size, place => {
    height = heights[place]
    step = heights.count(other => other < height) + heights[..place].count(other => other == height)
    Fork { gap: Gap {}, height, step }
  })

  Tree { order, forks }
}

fn groups(tree: Tree, height: Int) -> List<List<Int>> {
  tree.cut(height).map(basket => basket.members)
}

test "a saw parts the forks that are above it, and not one that it's level with" {
  tree = tree_with([50, 300, 100])
  expect groups(tree, 300) == [[3, 2, 1, 0]]
  expect groups(tree, 299) == [[3, 2], [1, 0]]
  expect groups(tree, 50) == [[3, 2], [1], [0]]
  expect groups(tree, -1) == [[3], [2], [1], [0]]
}

test "forks of the same height are parted together" {
  tree = tree_with([80, 80])
  expect tree.cut(80).size == 1 and tree.cut(79).size == 3
}
