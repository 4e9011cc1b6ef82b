// Grows a tree, by joining the two most alike branches again and again.
import ./gaps { Gap }
import ./ratings { Ratings }
import ./tree { Fork, Tree, times_in }

type Branch { members: List<Int>, forks: List<Fork> } where forks.size + 1 == members.size

// Two branches that could be joined, by their places in the list of branches.
type Pair { first: Int, second: Int, gap: Gap }

pub fn grow(table: Ratings) -> Tree {
  claim result.order.size == table.rows.size

  distances = table.rows.map(mine => table.rows.map(theirs => gaps.between(mine, theirs)))
  var branches = List.filled_by(table.rows.size, member => Branch { members: [member], forks: [] })
  var tallest = 0
  for step in 0..table.rows.size - 1 {
    invariant branches.size == table.rows.size - step
    invariant branches.sum(branch => branch.members.size) == table.rows.size
    invariant every member: Int {
      branches.sum(branch => times_in(branch.members, member))
        == if 0 <= member < table.rows.size { 1 } else { 0 }
    }

    pair = closest_pair(distances, branches)
    tallest = max(tallest, pair.gap.average() else 0)
    height = pair.gap.average() else height_of_strangers(tallest)
    second = branches.remove(pair.second)
    branches[pair.first] =
      joined(branches[pair.first], Fork { gap: pair.gap, height, step }, second)
  }

  Tree(branches[0].members, branches[0].forks)
}

// Branches with no book in common have no distance to go by. They join last, clear above the rest.
fn height_of_strangers(tallest: Int) -> Int { tallest + max(tallest / 5, 20) }

fn joined(left: Branch, fork: Fork, right: Branch) -> Branch {
  Branch { members: left.members + right.members, forks: left.forks + [fork] + right.forks }
}

fn closest_pair(distances: [List<Gap>], branches: [Branch]) -> Pair {
  require branches.size >= 2
  claim 0 <= result.first < result.second < branches.size

  var closest = Pair { first: 0, second: 1, gap: pooled(distances, branches[0], branches[1]) }
  for first in 0..branches.size {
    for second in first + 1..branches.size {
      gap = pooled(distances, branches[first], branches[second])
      if gap.is_closer_than(closest.gap) { closest = Pair { first, second, gap } }
    }
  }

  closest
}

// Pools every comparison between the members of two branches, so two people who share twelve books
// count for more than two who share one.
fn pooled(distances: [List<Gap>], left: Branch, right: Branch) -> Gap {
  var gap = Gap {}
  for mine in left.members {
    for theirs in right.members { gap.add(distances[mine][theirs]) }
  }

  gap
}
