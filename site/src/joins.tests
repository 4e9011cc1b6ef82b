import ./growing
import ./tables { table_of }

test "the joins are told in the order that they grew, each with its two branches" {
  told = history(growing.grow(table_of(["55", "11", "54", "13"])))
  expect told.map(join => (join.left, join.right)) == [([0], [2]), ([1], [3]), ([0, 2], [1, 3])]
}
