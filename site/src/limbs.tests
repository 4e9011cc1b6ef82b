import ./frame
import ./growing
import ./notches
import ./tables { Club, table_of }

// The forks are at 50, 325 and 100, and each hundredth of a star is a pixel up from y = 400.
fn four_limbs() -> List<Limb> {
  reach = frame.Reach { lowest: 0, highest: 400 }
  tree = growing.grow(table_of(["55", "11", "54", "13"]))
  limbs_of(tree, Frame { reach, left: 0.0, slot: 20.0, count: 4, top: 0.0, bottom: 400.0 })
}

test "limbs run from fork to fork, and each fork is drawn at its height" {
  ends = four_limbs().map(limb => "{limb.from.path()} > {limb.to.path()}".replace(".0", ""))
  expect ends == [
    "40 -26 > 40 75",
    "40 75 > 20 350",
    "20 350 > 10 404",
    "20 350 > 30 404",
    "40 75 > 60 300",
    "60 300 > 50 404",
    "60 300 > 70 404",
  ]
}

test "a saw shares the wood between the tree and the baskets, and parts it at the blade" {
  all = four_limbs()
  baskets = [Basket { start: 0, members: [0, 2] }, Basket { start: 2, members: [1, 3] }]
  (left_on, dropped) = (standing(all, baskets, 200.0), fallen(all, baskets[1], 200.0))
  expect left_on.map(piece => piece.limb) == [all[0], all[1], all[4]]
  expect dropped.map(piece => piece.limb) == [all[4], all[5], all[6]]
  expect all[4].at(left_on[2].last).y.is_near(200.0, 0.001) and dropped[0].first == left_on[2].last
}

test "each basket falls as one branch, from a limb that the saw crosses" (club: Club) {
  tree = growing.grow(club.table())
  reach = frame.reach_of(tree)
  hung = Frame { reach, left: 0.0, slot: 20.0, count: tree.order.size, top: 0.0, bottom: 400.0 }
  all = limbs_of(tree, hung)
  for height in notches.notches(tree) {
    (baskets, saw_y) = (tree.cut(height), hung.y_of(height))
    for basket in baskets {
      pieces = fallen(all, basket, saw_y)
      expect pieces.size == 2 * basket.members.size - 1
      expect pieces[0].limb.holds(basket) and pieces[0].limb.from.y < saw_y <= pieces[0].limb.to.y
    }

    expect standing(all, baskets, saw_y).size == 2 * baskets.size - 1
  }
}
