// Why the claims of growing.stet hold.
part of growing

// What's closer than the closest pair so far is closer than all the pairs before it.
proof fn closer_is_closest(rows: [Row], branches: [Branch], closest: Gap, next: Pair) {
  spec (so_far, gap) = (exactly(closest), exactly(next.gap))

  require is_possible(so_far) and is_possible(gap) and is_closer(gap, so_far)
  require is_closest_so_far(closest, rows, branches, next.first, next.second)

  claim is_closest_so_far(next.gap, rows, branches, next.first, next.second)

  prove every a in branches {
    every b in branches {
      if is_closer(apart(rows, a, b), gap) { is_closer(apart(rows, a, b), so_far) }
    }
  } by {
    gaps.closeness_carries_over(apart(rows, a, b), gap, so_far)
  }
}

// Where a branch was in the list, before the pair's second was taken out of it.
spec fn former(place: Int, pair: Pair) -> Int {
  if place < pair.second { place } else { place + 1 }
}

spec fn is_join_of(after: [Branch], before: [Branch], pair: Pair) -> Bool {
  0 <= pair.first < pair.second < before.size
    and after.size == before.size - 1
    and after[pair.first].members == before[pair.first].members + before[pair.second].members
    and every place, branch in after {
      place == pair.first or branch == before[former(place, pair)]
    }
}

// The heights. `grown` has the forks in the order that they grew.

spec fn are_among(forks: [Fork], grown: [Fork]) -> Bool {
  every fork in forks { 0 <= fork.step < grown.size and grown[fork.step] == fork }
}

spec fn has_rope(grown: [Fork]) -> Bool {
  any fork in grown { fork.gap.shared <= 0 }
}

spec fn fits_under(fork: Fork, tallest: Int) -> Bool {
  if fork.gap.shared <= 0 { return fork.height == tallest + max(tallest / 5, 20) }
  0 <= fork.height <= tallest and rounds_to(exactly(fork.gap), fork.height)
}

spec fn has_risen(grown: [Fork], tallest: Int) -> Bool {
  tallest >= 0
    and (every fork in grown { fits_under(fork, tallest) })
    and every later in 0..grown.size {
      every earlier in 0..later { grown[earlier].height <= grown[later].height }
    }
}

// Whether a gap would make a fork no lower than the tallest, or a rope if there's one already.
spec fn is_beyond(gap: TrueGap, tallest: Int, is_roped: Bool) -> Bool {
  if is_roped { gap.shared == 0 } else { 2 * tallest * gap.shared <= 2 * gap.total + gap.shared }
}

spec fn are_beyond(rows: [Row], branches: [Branch], tallest: Int, is_roped: Bool) -> Bool {
  every a in 0..branches.size {
    every b in a + 1..branches.size {
      is_beyond(apart(rows, branches[a], branches[b]), tallest, is_roped)
    }
  }
}

proof fn further_is_beyond(gap: TrueGap, closest: TrueGap, height: Int) {
  require is_possible(gap) and is_possible(closest) and not is_closer(gap, closest)
  require closest.shared == 0 or rounds_to(closest, height)
  claim is_beyond(gap, height, closest.shared == 0)
}

proof fn next_fork_is_higher(
  rows: [Row],
  branches: [Branch],
  pair: Pair,
  grown: [Fork],
  fork: Fork,
  was_tallest: Int,
  tallest: Int,
) {
  require 0 <= pair.first < pair.second < branches.size
  require exactly(fork.gap) == apart(rows, branches[pair.first], branches[pair.second])
  require is_closest_so_far(fork.gap, rows, branches, branches.size, 0)
  require has_risen(grown, was_tallest) and are_beyond(rows, branches, was_tallest, has_rope(grown))
  require if fork.gap.shared > 0 {
    rounds_to(exactly(fork.gap), fork.height) and tallest == max(was_tallest, fork.height)
  } else {
    tallest == was_tallest and fits_under(fork, tallest)
  }

  claim has_risen(grown + [fork], tallest)
  claim are_beyond(rows, branches, tallest, has_rope(grown + [fork]))

  prove is_beyond(exactly(fork.gap), was_tallest, has_rope(grown))
  prove if fork.gap.shared > 0 { fork.height >= was_tallest and not has_rope(grown) }
  prove has_rope(grown + [fork]) == (fork.gap.shared == 0)
  prove every a in 0..branches.size {
    every b in a + 1..branches.size {
      is_beyond(apart(rows, branches[a], branches[b]), tallest, fork.gap.shared == 0)
    }
  } by {
    further_is_beyond(apart(rows, branches[a], branches[b]), exactly(fork.gap), tallest)
  }
}

// A joined branch's gap to another pools those of its two sides, so it's no closer than both.
proof fn joining_brings_none_closer(
  rows: [Row],
  before: [Branch],
  after: [Branch],
  pair: Pair,
  tallest: Int,
  is_roped: Bool,
) {
  require is_join_of(after, before, pair) and are_beyond(rows, before, tallest, is_roped)
  claim are_beyond(rows, after, tallest, is_roped)

  spec (left, right, both) = (before[pair.first], before[pair.second], after[pair.first])
  prove every place, other in after {
    if place != pair.first {
      is_beyond(apart(rows, both, other), tallest, is_roped)
        and is_beyond(apart(rows, other, both), tallest, is_roped)
    }
  } by {
    gaps.gaps_are_mutual(rows, left.members, other.members)
    gaps.gaps_are_mutual(rows, right.members, other.members)
    gaps.gaps_are_mutual(rows, both.members, other.members)
    gaps.gaps_add_up(rows, left.members, right.members, other.members)
    prove is_beyond(apart(rows, left, other), tallest, is_roped)
    prove is_beyond(apart(rows, right, other), tallest, is_roped)
  }
}
