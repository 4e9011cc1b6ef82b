// Why the claims of growing.stet hold.
part of growing

// What's closer than the closest pair so far is closer than all the pairs before it.
proof fn closer_is_closest(rows: [Row], branches: [Branch], closest: Gap, next: Pair) {
  spec (so_far, gap) = (exactly(closest), exactly(next.gap))

  require is_possible(so_far) and is_possible(gap) and is_closer(gap, so_far)
  require is_closest_so_far(closest, rows, branches, next.first, next.second)

  claim is_closest_so_far(next.gap, rows, branches, next.first, next.second)

  prove every a in branches {
    every b in branches {
      if is_closer(apart(rows, a, b), gap) { is_closer(apart(rows, a, b), so_far) }
    }
  } by {
    gaps.closeness_carries_over(apart(rows, a, b), gap, so_far)
  }
}
