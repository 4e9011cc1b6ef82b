// Grows a tree, by joining the two most alike branches again and again.
import ./gaps {
  Distances, Gap, Measure, TrueGap, exactly, gap_between, is_closer, is_possible, rounds_to,
}
import ./joins
import ./offsets
import ./ratings { Ratings }
import ./tree { Fork, Tree, times_in, was_branch }

part proofs/growing

type Branch { members: List<Int>, forks: List<Fork> } where forks.size + 1 == members.size

// Two branches that could be joined, by their places in the list of branches.
type Pair { first: Int, second: Int, gap: Gap }

// Whether a fork is as high as its two sides are apart. A rope is above every fork that isn't one.
spec fn is_at_its_height(fork: Fork, forks: [Fork]) -> Bool {
  if fork.gap.shared > 0 { return rounds_to(exactly(fork.gap), fork.height) }
  every other in forks {
    if other.gap.shared > 0 { other.height < fork.height }
  }
}

// Whether each fork has the gap between the two branches that it joined.
pub spec fn has_true_gaps(distances: Distances, members: [Int], forks: [Fork]) -> Bool {
  opaque

  every place, fork in forks {
    every start in 0..=place {
      every end in place + 2..=members.size {
        if was_branch(forks, fork.step, start, place + 1)
            and was_branch(forks, fork.step, place + 1, end) {
          exactly(fork.gap)
            == gap_between(distances, members[start..place + 1], members[place + 1..end])
        }
      }
    }
  }
}

// The members of each branch that there was when `step` began.
spec fn branches_at(members: [Int], forks: [Fork], step: Int) -> [[Int]] {
  opaque

  range_list(0, members.size).flat_map(
    start => range_list(start + 1, members.size + 1)
      .filter(end => was_branch(forks, step, start, end))
      .map(end => members[start..end])
  )
}

// Whether no two of these branches are closer than `gap`.
spec fn is_least(gap: Gap, distances: Distances, branches: [[Int]]) -> Bool {
  every one in branches {
    every other in branches {
      one == other or not is_closer(gap_between(distances, one, other), exactly(gap))
    }
  }
}

pub fn grow(table: Ratings, measure: Measure = :as_written) -> Tree {
  spec distances = Distances(table, measure)
  claim result.order.size == table.rows.size
  claim has_true_gaps(distances, result.order, result.forks)
  claim every fork in result.forks { is_at_its_height(fork, result.forks) }

  // Each step joined two branches that were as close as any.
  claim every fork in result.forks {
    is_least(fork.gap, distances, branches_at(result.order, result.forks, fork.step))
  }

  // Members who agree on all that they both read are no distance apart, however many blanks they
  // leave. So only a rope can hang above their twigs.
  claim if gaps.everyone_agrees(table.rows) {
    every fork in result.forks { fork.gap.shared == 0 or fork.height == 0 }
  }

  proof gaps.agreement_leaves_no_distance(table, measure)
  join_all(Distances(table, measure))
}

// It isn't given the ratings, so two tables with the same distances grow the same tree.
fn join_all(distances: Distances) -> Tree {
  require distances.gaps.size >= 1
  claim result.order.size == distances.gaps.size
  claim has_true_gaps(distances, result.order, result.forks)
  claim every fork in result.forks { is_at_its_height(fork, result.forks) }
  claim every fork in result.forks {
    is_least(fork.gap, distances, branches_at(result.order, result.forks, fork.step))
  }

  claim if gaps.are_all_zero(distances) {
    every fork in result.forks { fork.gap.shared == 0 or fork.height == 0 }
  }

  count = distances.gaps.size
  var branches = List.filled_by(count, member => Branch { members: [member], forks: [] })
  var tallest = 0
  spec var past = Past { forks: [], stages: [] }
  for step in 0..count - 1 {
    invariant branches.size == count - step and past.forks.size == step
    invariant holds_all_once(branches, count, step)
    invariant has_grown_well(distances, branches, past, tallest)
    invariant if gaps.are_all_zero(distances) { tallest == 0 }

    spec (before, was_tallest) = (branches, tallest)
    pair = closest_pair(distances, branches)
    proof gaps.agreement_leaves_no_gap(
      distances,
      before[pair.first].members,
      before[pair.second].members,
    )
    tallest = max(tallest, pair.gap.average() else 0)
    height = pair.gap.average() else height_of_strangers(tallest)
    fork = Fork { gap: pair.gap, height, step }
    join(edit branches, pair, fork)
    proof step_grows_well(distances, before, branches, pair, fork, past, was_tallest, tallest)
    spec past = past.after(before, fork)
  }

  prove every fork in branches[0].forks { fork.gap.shared == 0 or 0 <= fork.height <= tallest }
  proof joins_were_closest(distances, branches[0], past)
  Tree(branches[0].members, branches[0].forks)
}

// What "Watch it grow" tells of each join is true of the ratings.
pub proof fn joins_have_true_gaps(table: Ratings, measure: Measure) {
  claim if grow(table, measure) returns tree and joins.history(tree) returns told {
    every join in told {
      exactly(join.fork.gap) == gap_between(Distances(table, measure), join.left, join.right)
    }
  }
}

// With the allowance, it makes no difference how high anyone marks. The saw and the baskets are
// only given the tree, so they stay the same too.
pub proof fn shifts_change_no_fork(before: Ratings, after: Ratings, amounts: [Int]) {
  require offsets.are_shifted(before.rows, after.rows, amounts)
  claim if grow(before, :allowing) returns one and grow(after, :allowing) returns other {
    one == other
  }

  gaps.shifts_change_no_distance(before, after, amounts)
}

// Puts one branch in place of a pair.
fn join(edit branches: List<Branch>, pair: Pair, fork: Fork) {
  require 0 <= pair.first < pair.second < branches.size
  spec before = old branches
  claim is_join_of(branches, before, pair)
  claim is_joined(branches[pair.first], before[pair.first], fork, before[pair.second])
  claim member_count(branches) == member_count(before)
  claim every member: Int { times_hung(branches, member) == times_hung(before, member) }
  claim every step: Int {
    times_grown(branches, step) == times_grown(before, step) + if step == fork.step { 1 } else { 0 }
  }

  second = branches.remove(pair.second)
  branches[pair.first] = joined(branches[pair.first], fork, second)
}

// Branches with no book in common have no distance to go by. They join last, clear above the rest.
fn height_of_strangers(tallest: Int) -> Int { tallest + max(tallest / 5, 20) }

fn joined(left: Branch, fork: Fork, right: Branch) -> Branch {
  Branch { members: left.members + right.members, forks: left.forks + [fork] + right.forks }
}

spec fn apart(distances: Distances, left: Branch, right: Branch) -> TrueGap {
  gap_between(distances, left.members, right.members)
}

// Whether none of the pairs before (first, second) is closer than `gap`.
spec fn is_closest_so_far(
  gap: Gap,
  distances: Distances,
  branches: [Branch],
  first: Int,
  second: Int,
) -> Bool {
  every a in 0..branches.size {
    every b in a + 1..branches.size {
      if a < first or (a == first and b < second) {
        not is_closer(apart(distances, branches[a], branches[b]), exactly(gap))
      }
    }
  }
}

fn closest_pair(distances: Distances, branches: [Branch]) -> Pair {
  require branches.size >= 2
  claim 0 <= result.first < result.second < branches.size
  claim exactly(result.gap) == apart(distances, branches[result.first], branches[result.second])
  claim is_closest_so_far(result.gap, distances, branches, branches.size, 0)

  var closest = Pair {
    first: 0,
    second: 1,
    gap: distances.pooled(branches[0].members, branches[1].members),
  }

  for first in 0..branches.size {
    for second in first + 1..branches.size {
      invariant is_closest_so_far(closest.gap, distances, branches, first, second)

      gap = distances.pooled(branches[first].members, branches[second].members)
      if gap.is_closer_than(closest.gap) { closest = Pair { first, second, gap } }
    }
  }

  closest
}
