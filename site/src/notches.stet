// The heights at which a saw comes to rest: one for each different way to cut a tree.
import ./frame
import ./tree { Fork, Tree }

spec fn is_descending(heights: [Int]) -> Bool {
  every later in 0..heights.size {
    every earlier in 0..later { heights[earlier] > heights[later] }
  }
}

// Returns the different heights of some forks, from the top down.
fn levels(forks: [Fork]) -> List<Int> {
  claim is_descending(result)
  claim every fork in forks { result.has(fork.height) }
  claim every level in result {
    any fork in forks { fork.height == level }
  }

  var found = List<Int>()
  heights = forks.map(fork => fork.height).sorted().reversed()
  for at, height in heights {
    invariant is_descending(found) and found.last() == heights[..at].last()
    invariant every passed in heights[..at] { found.has(passed) }

    if found.last() != height { found.push(height) }
  }

  found
}

fn halfway(upper: Int, lower: Int) -> Int { (upper + lower).floor_div(2) }

// Returns the notches from the top down. Each is halfway between two levels of forks.
pub fn notches(tree: Tree) -> List<Int> {
  spec all = levels(tree.forks)
  claim result.size == all.size + 1
  claim every i, notch in result {
    every j, level in all { (level > notch) == (j < i) }
  }

  reach = frame.reach_of(tree)
  bounds = [reach.highest] + levels(tree.forks) + [reach.lowest]
  List.filled_by(bounds.size - 1, i => halfway(bounds[i], bounds[i + 1]))
}

// The notch that's `steps` nearer the twigs than a saw at this height, as far as there are any.
pub fn stepped(tree: Tree, height: Int, steps: Int) -> Int {
  // A step down mends no fork, and a step up saws none. So with no steps, the same forks are sawn.
  claim every fork in tree.forks {
    if steps >= 0 and fork.height > height { fork.height > result }
  }

  claim every fork in tree.forks {
    if steps <= 0 and fork.height > result { fork.height > height }
  }

  proof higher_levels_come_first(levels(tree.forks), height)
  all = notches(tree)
  current = levels(tree.forks).count(level => level > height)
  all[(current + steps).clamp(0, all.size - 1)]
}

proof fn higher_levels_come_first(all: [Int], height: Int) {
  require is_descending(all)
  claim every i, level in all { (level > height) == (i < all.count(other => other > height)) }

  if all.size > 0 { higher_levels_come_first(all[..all.size - 1], height) }
}

// The page cuts at the nearest notch, but draws and describes the saw where it is.
pub proof fn a_notch_cuts_as_the_saw_does(tree: Tree, height: Int) {
  claim tree.cut(stepped(tree, height, 0)) == tree.cut(height)

  tree.same_forks_same_baskets(stepped(tree, height, 0), height)
}

// A good first cut goes through the stretch of bare wood that's longest for its height, since the
// groups below it are much closer within than between. Only the upper half is tried, because a
// lower cut leaves few together. Ropes are always cut.
pub fn suggested(tree: Tree) -> Int {
  wooden = levels(tree.forks.filter(fork => fork.gap.shared > 0))
  upper_half = List.filled_by(wooden.size / 2, i => i)
  longest = upper_half.max_by(i => 1000 * (wooden[i] - wooden[i + 1]) / wooden[i])
  below = if longest is some(i) { wooden[i + 1] } else { wooden.first() else -1 }
  stepped(tree, below, 0)
}

// Round heights for a ruler to mark. It stops below any ropes, whose heights measure nothing.
pub fn ruler_marks(tree: Tree) -> List<Int> {
  tallest = levels(tree.forks.filter(fork => fork.gap.shared > 0)).first() else 0
  spacing = [10, 25, 50, 100, 200, 500, 1000].first_where(step => tallest <= 5 * step) else 2000
  List.filled_by(tallest / spacing + 1, i => i * spacing)
}
