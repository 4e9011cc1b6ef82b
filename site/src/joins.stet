// Reads back how a tree grew.
import ./tree { Fork, Tree, was_branch }

// Two branches, and the fork that joined them.
pub data Join { left: List<Int>, right: List<Int>, fork: Fork }

// Whether a join has the fork at `place`, and the two branches that met there.
pub spec fn is_join_at(join: Join, tree: Tree, place: Int) -> Bool {
  (start, middle, end) = (place + 1 - join.left.size, place + 1, place + 1 + join.right.size)
  join.fork == tree.forks[place]
    and was_branch(tree.forks, join.fork.step, start, middle)
    and was_branch(tree.forks, join.fork.step, middle, end)
    and join.left == tree.order[start..middle]
    and join.right == tree.order[middle..end]
}

// Returns a tree's joins in the order that they were made.
pub fn history(tree: Tree) -> List<Join> {
  claim is_permutation(result.map(join => join.fork), tree.forks)
  claim every i in 1..result.size { result[i - 1].fork.step <= result[i].fork.step }
  claim every join in result {
    any place in 0..tree.forks.size { is_join_at(join, tree, place) }
  }

  List.filled_by(tree.forks.size, place => join_at(tree, place)).sorted_by(join => join.fork.step)
}

// Each side reaches as far as the next fork that grew later.
fn join_at(tree: Tree, place: Int) -> Join {
  require 0 <= place < tree.forks.size
  claim is_join_at(result, tree, place)

  fork = tree.forks[place]
  var first = place, last = place + 1
  while first > 0 and tree.forks[first - 1].step < fork.step { first -= 1 }
  while last < tree.forks.size and tree.forks[last].step < fork.step { last += 1 }
  Join { left: tree.order[first..place + 1], right: tree.order[place + 1..last + 1], fork }
}
