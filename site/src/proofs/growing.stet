// Why the claims of growing.stet hold.
part of growing

// How a tree has grown so far: the fork that each step made, and the branches that it chose among.
spec data Past { forks: List<Fork>, stages: List<List<List<Int>>> }

spec fn Past.after(self, branches: [Branch], fork: Fork) -> Past {
  Past { forks: @forks + [fork], stages: @stages + [branches.map(branch => branch.members)] }
}

spec fn member_count(branches: [Branch]) -> Int { branches.sum(branch => branch.members.size) }

spec fn times_hung(branches: [Branch], member: Int) -> Int {
  branches.sum(branch => times_in(branch.members, member))
}

spec fn times_grown(branches: [Branch], step: Int) -> Int {
  branches.sum(branch => times_in(branch.forks.map(fork => fork.step), step))
}

// Whether the branches have each member just once, and one fork for each step so far.
spec fn holds_all_once(branches: [Branch], members: Int, steps: Int) -> Bool {
  member_count(branches) == members
    and (every member: Int {
      times_hung(branches, member) == if 0 <= member < members { 1 } else { 0 }
    })
    and every step: Int {
      times_grown(branches, step) == if 0 <= step < steps { 1 } else { 0 }
    }
}

spec fn chose_closest(distances: Distances, past: Past) -> Bool {
  past.stages.size == past.forks.size
    and every step, fork in past.forks { is_least(fork.gap, distances, past.stages[step]) }
}

spec fn has_grown_well(distances: Distances, branches: [Branch], past: Past, tallest: Int) -> Bool {
  chose_closest(distances, past)
    and has_risen(past.forks, tallest)
    and are_beyond(distances, branches, tallest, has_rope(past.forks))
    and every branch in branches {
      are_among(branch.forks, past.forks)
        and has_true_gaps(distances, branch.members, branch.forks)
        and went_through(branch, past.stages)
    }
}

proof fn step_grows_well(
  distances: Distances,
  before: [Branch],
  after: [Branch],
  pair: Pair,
  fork: Fork,
  past: Past,
  was_tallest: Int,
  tallest: Int,
) {
  require has_grown_well(distances, before, past, was_tallest) and is_join_of(after, before, pair)

  spec (left, right, both) = (before[pair.first], before[pair.second], after[pair.first])

  require is_joined(both, left, fork, right) and fork.step == past.forks.size
  require exactly(fork.gap) == apart(distances, left, right)
  require is_closest_so_far(fork.gap, distances, before, before.size, 0)
  require is_measured(fork, was_tallest, tallest)

  spec next = past.after(before, fork)
  claim has_grown_well(distances, after, next, tallest)

  next_fork_is_higher(distances, before, pair, past.forks, fork, was_tallest, tallest)
  joining_brings_none_closer(distances, before, after, pair, tallest, has_rope(next.forks))
  closest_is_least(distances, before, fork.gap)
  prove every branch in before { went_through(branch, next.stages) }

  joining_keeps_gaps(distances, left, fork, right, both)
  joining_keeps_stages(left, fork, right, both, next.stages)
}

proof fn joins_were_closest(distances: Distances, whole: Branch, past: Past) {
  require chose_closest(distances, past)
    and are_among(whole.forks, past.forks)
    and went_through(whole, past.stages)
  claim every fork in whole.forks {
    is_least(fork.gap, distances, branches_at(whole.members, whole.forks, fork.step))
  } by {
    stage_has_branches(whole, past.stages, fork.step)
  }
}

// Where a branch was in the list, before the pair's second was taken out of it.
spec fn former(place: Int, pair: Pair) -> Int {
  if place < pair.second { place } else { place + 1 }
}

spec fn is_join_of(after: [Branch], before: [Branch], pair: Pair) -> Bool {
  0 <= pair.first < pair.second < before.size
    and after.size == before.size - 1
    and after[pair.first].members == before[pair.first].members + before[pair.second].members
    and every place, branch in after {
      place == pair.first or branch == before[former(place, pair)]
    }
}

// The heights. `grown` has the forks in the order that they grew.

spec fn are_among(forks: [Fork], grown: [Fork]) -> Bool {
  every fork in forks { 0 <= fork.step < grown.size and grown[fork.step] == fork }
}

spec fn has_rope(grown: [Fork]) -> Bool {
  any fork in grown { fork.gap.shared == 0 }
}

spec fn fits_under(fork: Fork, tallest: Int) -> Bool {
  if fork.gap.shared == 0 { return fork.height == tallest + max(tallest / 5, 20) }
  fork.gap.shared > 0 and 0 <= fork.height <= tallest and rounds_to(exactly(fork.gap), fork.height)
}

spec fn has_risen(grown: [Fork], tallest: Int) -> Bool {
  tallest >= 0
    and (every fork in grown { fits_under(fork, tallest) })
    and every later in 0..grown.size {
      every earlier in 0..later { grown[earlier].height <= grown[later].height }
    }
}

// Whether a gap would make a fork no lower than the tallest, or a rope if there's one already.
spec fn is_beyond(gap: TrueGap, tallest: Int, is_roped: Bool) -> Bool {
  if is_roped { gap.shared == 0 } else { 2 * tallest * gap.shared <= 2 * gap.total + gap.shared }
}

spec fn are_beyond(distances: Distances, branches: [Branch], tallest: Int, is_roped: Bool) -> Bool {
  every a in 0..branches.size {
    every b in a + 1..branches.size {
      is_beyond(apart(distances, branches[a], branches[b]), tallest, is_roped)
    }
  }
}

proof fn further_is_beyond(gap: TrueGap, closest: TrueGap, height: Int) {
  require is_possible(gap) and is_possible(closest) and not is_closer(gap, closest)
  require closest.shared == 0 or rounds_to(closest, height)
  claim is_beyond(gap, height, closest.shared == 0)
}

// Whether a new fork has its height, and the tallest wood has been brought up to date.
spec fn is_measured(fork: Fork, was_tallest: Int, tallest: Int) -> Bool {
  if fork.gap.shared == 0 { return tallest == was_tallest and fits_under(fork, tallest) }
  rounds_to(exactly(fork.gap), fork.height) and tallest == max(was_tallest, fork.height)
}

proof fn next_fork_is_higher(
  distances: Distances,
  branches: [Branch],
  pair: Pair,
  grown: [Fork],
  fork: Fork,
  was_tallest: Int,
  tallest: Int,
) {
  require 0 <= pair.first < pair.second < branches.size
  require exactly(fork.gap) == apart(distances, branches[pair.first], branches[pair.second])
  require is_closest_so_far(fork.gap, distances, branches, branches.size, 0)
  require has_risen(grown, was_tallest)
    and are_beyond(distances, branches, was_tallest, has_rope(grown))
  require is_measured(fork, was_tallest, tallest)
  claim has_risen(grown + [fork], tallest)
  claim are_beyond(distances, branches, tallest, has_rope(grown + [fork]))

  prove every a in 0..branches.size {
    every b in a + 1..branches.size {
      is_beyond(apart(distances, branches[a], branches[b]), tallest, fork.gap.shared == 0)
    }
  } by {
    further_is_beyond(apart(distances, branches[a], branches[b]), exactly(fork.gap), tallest)
  }
}

// A joined branch's gap to another pools those of its two sides, so it's no closer than both.
proof fn joining_brings_none_closer(
  distances: Distances,
  before: [Branch],
  after: [Branch],
  pair: Pair,
  tallest: Int,
  is_roped: Bool,
) {
  require is_join_of(after, before, pair) and are_beyond(distances, before, tallest, is_roped)
  claim are_beyond(distances, after, tallest, is_roped)

  spec (left, right, both) = (before[pair.first], before[pair.second], after[pair.first])
  prove every place, other in after {
    if place != pair.first {
      is_beyond(apart(distances, both, other), tallest, is_roped)
        and is_beyond(apart(distances, other, both), tallest, is_roped)
    }
  } by {
    gaps.gaps_are_mutual(distances, left.members, other.members)
    gaps.gaps_add_up(distances, left.members, right.members, other.members)
    prove is_beyond(apart(distances, left, other), tallest, is_roped)
    prove is_beyond(apart(distances, right, other), tallest, is_roped)
  }
}

// The gaps, and the order of the joins. `stages` has the branches that there were at each step.

spec fn is_joined(both: Branch, left: Branch, fork: Fork, right: Branch) -> Bool {
  both.members == left.members + right.members and both.forks == left.forks + [fork] + right.forks
}

spec fn is_older(branch: Branch, step: Int) -> Bool {
  every fork in branch.forks { fork.step < step }
}

// Until a fork grew, each branch was on one side of it.
proof fn was_on_one_side(
  left: Branch,
  fork: Fork,
  right: Branch,
  both: Branch,
  step: Int,
  start: Int,
  end: Int,
) {
  spec middle = left.members.size

  require is_joined(both, left, fork, right) and step <= fork.step
  require was_branch(both.forks, step, start, end)

  claim if start < middle {
    was_branch(left.forks, step, start, end)
      and both.members[start..end] == left.members[start..end]
  } else {
    was_branch(right.forks, step, start - middle, end - middle)
      and both.members[start..end] == right.members[start - middle..end - middle]
  }
}

proof fn joining_keeps_gaps(
  distances: Distances,
  left: Branch,
  fork: Fork,
  right: Branch,
  both: Branch,
) {
  require is_joined(both, left, fork, right)
    and is_older(left, fork.step)
    and is_older(right, fork.step)
  require exactly(fork.gap) == apart(distances, left, right)
  require has_true_gaps(distances, left.members, left.forks)
    and has_true_gaps(distances, right.members, right.forks)
  claim has_true_gaps(distances, both.members, both.forks)

  prove every place, one in both.forks {
    every start in 0..=place {
      every end in place + 2..=both.members.size {
        if was_branch(both.forks, one.step, start, place + 1)
            and was_branch(both.forks, one.step, place + 1, end) {
          exactly(one.gap)
            == gap_between(distances, both.members[start..place + 1], both.members[place + 1..end])
        }
      }
    }
  } by {
    was_on_one_side(left, fork, right, both, one.step, start, place + 1)
    was_on_one_side(left, fork, right, both, one.step, place + 1, end)
  }
}

spec fn went_through(branch: Branch, stages: [List<List<Int>>]) -> Bool {
  opaque

  every step, stage in stages {
    every start in 0..branch.members.size {
      every end in start + 1..=branch.members.size {
        if was_branch(branch.forks, step, start, end) { stage.has(branch.members[start..end]) }
      }
    }
  }
}

proof fn joining_keeps_stages(
  left: Branch,
  fork: Fork,
  right: Branch,
  both: Branch,
  stages: [List<List<Int>>],
) {
  require is_joined(both, left, fork, right) and stages.size == fork.step + 1
  require went_through(left, stages) and went_through(right, stages)
  claim went_through(both, stages)

  prove every step, stage in stages {
    every start in 0..both.members.size {
      every end in start + 1..=both.members.size {
        if was_branch(both.forks, step, start, end) { stage.has(both.members[start..end]) }
      }
    }
  } by {
    was_on_one_side(left, fork, right, both, step, start, end)
  }
}

proof fn stage_has_branches(branch: Branch, stages: [List<List<Int>>], step: Int) {
  require went_through(branch, stages) and 0 <= step < stages.size
  claim every members in branches_at(branch.members, branch.forks, step) {
    stages[step].has(members)
  }
}

proof fn closest_is_least(distances: Distances, branches: [Branch], gap: Gap) {
  require is_closest_so_far(gap, distances, branches, branches.size, 0)
  claim is_least(gap, distances, branches.map(branch => branch.members))

  prove every a, one in branches {
    every b, other in branches {
      a == b or not is_closer(apart(distances, one, other), exactly(gap))
    }
  } by {
    gaps.gaps_are_mutual(distances, one.members, other.members)
  }
}
