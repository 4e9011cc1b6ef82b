// Reads back how a tree grew.
import ./tree { Fork, Tree }

// Two branches, and the fork that joined them.
pub data Join { left: List<Int>, right: List<Int>, fork: Fork }

// Returns a tree's joins in the order that they were made.
pub fn history(tree: Tree) -> List<Join> {
  List.filled_by(tree.forks.size, place => join_at(tree, place)).sorted_by(join => join.fork.step)
}

// Each side reaches as far as the next fork that grew later.
fn join_at(tree: Tree, place: Int) -> Join {
  fork = tree.forks[place]
  var first = place, last = place + 1
  while first > 0 and tree.forks[first - 1].step < fork.step { first -= 1 }
  while last < tree.forks.size and tree.forks[last].step < fork.step { last += 1 }
  Join { left: tree.order[first..place + 1], right: tree.order[place + 1..last + 1], fork }
}
