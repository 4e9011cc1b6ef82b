import ./frame
import ./growing
import ./tables { table_of }

// The forks are at 50, 325 and 100, and each hundredth of a star is a pixel up from y = 400.
fn four_limbs() -> List<Limb> {
  reach = frame.Reach { lowest: 0, highest: 400 }
  tree = growing.grow(table_of(["55", "11", "54", "13"]))
  limbs_of(tree, Frame { reach, left: 0.0, slot: 20.0, count: 4, top: 0.0, bottom: 400.0 })
}

test "limbs run from fork to fork, and each fork is drawn at its height" {
  ends = four_limbs().map(limb => "{limb.from.path()} > {limb.to.path()}".replace(".0", ""))
  expect ends == [
    "40 -26 > 40 75",
    "40 75 > 20 350",
    "20 350 > 10 404",
    "20 350 > 30 404",
    "40 75 > 60 300",
    "60 300 > 50 404",
    "60 300 > 70 404",
  ]
}
