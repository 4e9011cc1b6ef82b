import ./growing
import ./tables { Club, table_of }

fn first_cut(rows: [Str]) -> List<List<Int>> {
  tree = growing.grow(table_of(rows))
  tree.cut(suggested(tree)).map(basket => basket.members)
}

test "the first cut finds camps that are plain to see" {
  expect first_cut(["511", "521", "151", "153", "115", "215"]).map(camp => camp.sorted()).sorted()
    == [[0, 1], [2, 3], [4, 5]]
}

test "the first cut keeps twins together, and strangers apart" {
  expect first_cut(["55", "55", "55"]) == [[0, 1, 2]]
  expect first_cut(["5.", "4.", ".5"]) == [[0, 1], [2]]
  expect first_cut(["5.", ".5"]) == [[0], [1]]
  expect first_cut(["5"]) == [[0]]
}

test "the notches give every cut that a saw can make, once each and in order" (club: Club) {
  tree = growing.grow(club.table())
  reach = frame.reach_of(tree)
  var counts = Set<Int>()
  for height in reverse reach.lowest..=reach.highest { counts.add(tree.cut(height).size) }
  found = notches(tree).map(height => tree.cut(height).size)
  expect Set.of(found) == counts and found.size == counts.size and found == found.sorted()
  expect found.first() == 1 and found.last() == tree.order.size
}

test "a step goes to the next notch, from wherever the saw was left" (club: Club, pick: Size) {
  tree = growing.grow(club.table())
  reach = frame.reach_of(tree)
  height = reach.lowest + pick % (reach.highest - reach.lowest + 1)
  cuts = notches(tree).map(notch => tree.cut(notch))
  here = cuts.find(tree.cut(height)) else panic("no notch gives this cut")
  expect tree.cut(stepped(tree, height, 1)) == cuts[min(here + 1, cuts.size - 1)]
  expect tree.cut(stepped(tree, height, -1)) == cuts[max(here - 1, 0)]
}

test "the first cut parts every rope" (club: Club) {
  tree = growing.grow(club.table())
  expect tree.forks.all(fork => fork.gap.shared > 0 or fork.height > suggested(tree))
}

expect ruler_marks(growing.grow(table_of(["51.", "33.", "..4"]))) == [0, 50, 100, 150, 200]
