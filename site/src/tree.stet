// A tree of tastes, and what falls when it's sawn.
//
// The tree is kept as it hangs: a row of members, with a fork between each two neighbors. That fork
// is where their branches meet. A saw parts the row at every fork that's above it.
import ./gaps { Gap }

// `height` is how far the fork is from the twigs, in hundredths of a star. `step` says when it
// grew, counting from 0.
pub data Fork { gap: Gap, height: Int, step: Int }

// `order` has the members' row numbers from left to right. forks[i] is between order[i] and
// order[i + 1].
pub type Tree { pub readonly order: List<Int>, pub readonly forks: List<Fork> }
  claim @forks.size + 1 == @order.size and is_roll_call(@order)
  claim is_roll_call(@forks.map(fork => fork.step)) and grew_upward(@forks)

pub fn Tree.new(take order: List<Int>, take forks: List<Fork>) -> Tree {
  proved require forks.size + 1 == order.size and is_roll_call(order)
  proved require is_roll_call(forks.map(fork => fork.step)) and grew_upward(forks)

  Tree { order, forks }
}

// Whether a list has each of the numbers below its size just once.
pub spec fn is_roll_call(members: [Int]) -> Bool {
  every member: Int {
    times_in(members, member) == if 0 <= member < members.size { 1 } else { 0 }
  }
}

pub spec fn times_in(members: [Int], member: Int) -> Int { members.count(other => other == member) }

// Whether each fork is at least as high as the twigs, and as all the forks that grew before it.
pub spec fn grew_upward(forks: [Fork]) -> Bool {
  every fork in forks {
    fork.height >= 0 and every other in forks {
      if other.step <= fork.step { other.height <= fork.height }
    }
  }
}

// Whether the members from `start` up to `end` were one branch when `step` began: all the forks
// among them had grown, and those on each side hadn't.
pub spec fn was_branch(forks: [Fork], step: Int, start: Int, end: Int) -> Bool {
  0 <= start < end <= forks.size + 1
    and (start == 0 or forks[start - 1].step >= step)
    and (end == forks.size + 1 or forks[end - 1].step >= step)
    and every place in start..end - 1 { forks[place].step < step }
}

// The members of one fallen branch. `start` is the place of its first in the tree's order.
pub data Basket { start: Int, members: List<Int> }

pub fn Basket.end(self) -> Int { @start + @members.size }

// Whether a saw at this height parts the member at `place` from the one before it.
fn Tree.parts_at(self, place: Int, height: Int) -> Bool {
  require 0 <= place <= @order.size

  place == 0 or place == @order.size or @forks[place - 1].height > height
}

// Whether a basket holds all of a branch that's below the saw, and nothing else.
spec fn is_whole_branch(tree: Tree, basket: Basket, height: Int) -> Bool {
  0 <= basket.start < basket.end() <= tree.order.size
    and basket.members == tree.order[basket.start..basket.end()]
    and tree.parts_at(basket.start, height)
    and tree.parts_at(basket.end(), height)
    and every place in basket.start + 1..basket.end() { not tree.parts_at(place, height) }
}

// The places before `end` at which a saw parts the row.
spec fn Tree.partings(self, height: Int, end: Int) -> [Int] {
  range_list(0, end).filter(place => @parts_at(place, height))
}

pub fn Tree.cut(self, height: Int) -> List<Basket> {
  claim never panics
  claim every member in 0..@order.size { result.count(basket => basket.members.has(member)) == 1 }
  claim result.flat_map(basket => basket.members) == @order
  claim every basket in result { is_whole_branch(self, basket, height) }
  claim every place in 0..@order.size {
    any basket in result { basket.start <= place < basket.end() }
  }

  claim result.map(basket => basket.start) == @partings(height, @order.size)

  var baskets = List<Basket>(), start = 0
  for place in 1..=@order.size {
    invariant 0 <= start < place and @parts_at(start, height)
    invariant if place > @order.size { start == @order.size }
    invariant every inside in start + 1..place { not @parts_at(inside, height) }
    invariant baskets.flat_map(basket => basket.members) == @order[..start]

    // A basket begins at each place where the row is parted.
    invariant baskets.map(basket => basket.start) + [start] == @partings(height, place)
    invariant every basket in baskets { is_whole_branch(self, basket, height) }
    invariant every earlier in 0..start {
      any basket in baskets { basket.start <= earlier < basket.end() }
    }

    if @parts_at(place, height) {
      baskets.push(Basket { start, members: @order[start..place] })
      start = place
    }
  }

  prove every member in 0..@order.size {
    baskets.count(basket => basket.members.has(member)) == 1
  } by {
    falls_where_it_hung(baskets, member)
  }

  baskets
}

proof fn falls_where_it_hung(baskets: [Basket], member: Int) {
  spec times = times_in(baskets.flat_map(basket => basket.members), member)
  claim if times <= 1 { baskets.count(basket => basket.members.has(member)) == times }

  if baskets.size > 0 { falls_where_it_hung(baskets[..baskets.size - 1], member) }
}

// The baskets depend only on which forks are sawn.
pub proof fn Tree.same_forks_same_baskets(self, one: Int, other: Int) {
  require every fork in @forks { (fork.height > one) == (fork.height > other) }
  claim @cut(one) == @cut(other)

  prove @partings(one, @order.size) == @partings(other, @order.size)
}

// A saw undoes the last joins. So its baskets are the branches that there were at one step of the
// growth, and never a run of neighbors that no fork had brought together.
pub proof fn baskets_are_branches(tree: Tree, height: Int) {
  spec step = first_step_above(tree.forks, height)
  claim every basket in tree.cut(height) {
    was_branch(tree.forks, step, basket.start, basket.end())
  }

  steps_are_distinct(tree)
  prove every fork in tree.forks { (fork.height > height) == (fork.step >= step) }
}

spec fn first_step_above(forks: [Fork], height: Int) -> Int {
  forks.filter(fork => fork.height > height).map(fork => fork.step).min() else forks.size
}

pub proof fn steps_are_distinct(tree: Tree) {
  claim every fork in tree.forks { 0 <= fork.step < tree.forks.size }
  claim every place, fork in tree.forks {
    every earlier in 0..place { tree.forks[earlier].step != fork.step }
  }

  spec steps = tree.forks.map(fork => fork.step)
  prove every place, fork in tree.forks {
    steps[place] == fork.step and times_in(steps, fork.step) == 1
  }
}

spec fn is_inside(small: Basket, large: Basket) -> Bool {
  every member in small.members { large.members.has(member) }
}

// Each basket of a lower cut comes entirely out of one basket of a higher cut.
pub proof fn sawing_lower_only_divides(tree: Tree, high: Int, low: Int) {
  require low <= high
  claim every small in tree.cut(low) {
    any large in tree.cut(high) { is_inside(small, large) }
  }

  prove every small in tree.cut(low) {
    any large in tree.cut(high) { is_inside(small, large) }
  } by {
    // Take the higher basket in which the lower one starts. The lower one can't run past its end,
    // since the lower saw parts the row there too.
    prove any large in tree.cut(high) { large.start <= small.start < large.end() }
  }
}
