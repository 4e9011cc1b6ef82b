import ./frame
import ./growing
import ./tables { table_of }

// The forks are at 50, 325 and 100, and each hundredth of a star is a pixel up from y = 400.
fn four_limbs() -> List<Limb> {
  reach = frame.Reach { lowest: 0, highest: 400 }
  tree = growing.grow(table_of(["55", "11", "54", "13"]))
  limbs_of(tree, Frame { reach, left: 0.0, slot: 20.0, count: 4, top: 0.0, bottom: 400.0 })
}

test "limbs run from fork to fork, and each fork is drawn at its height" {
  ends = four_limbs().map(limb => "{limb.from.path()} > {limb.to.path()}".replace(".0", ""))
  expect ends == [
    "40 -26 > 40 75",
    "40 75 > 20 350",
    "20 350 > 10 404",
    "20 350 > 30 404",
    "40 75 > 60 300",
    "60 300 > 50 404",
    "60 300 > 70 404",
  ]
}

test "a saw shares the wood between the tree and the baskets, and parts it at the blade" {
  all = four_limbs()
  baskets = [Basket { start: 0, members: [0, 2] }, Basket { start: 2, members: [1, 3] }]
  (left_on, dropped) = (standing(all, baskets, 200.0), fallen(all, baskets[1], 200.0))
  expect left_on.map(piece => piece.limb) == [all[0], all[1], all[4]]
  expect dropped.map(piece => piece.limb) == [all[4], all[5], all[6]]
  expect all[4].at(left_on[2].last).y.is_near(200.0, 0.001) and dropped[0].first == left_on[2].last
}
