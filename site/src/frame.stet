// Where a tree's members and heights are on the screen, in pixels.
import ./tree { Tree }

// The heights that a saw can reach. They go a little past the top fork and the twigs' tips, so that
// there's room to drop everyone together, or each alone.
pub data Reach { lowest: Int, highest: Int }

pub fn reach_of(tree: Tree) -> Reach {
  claim result.lowest < 0 < result.highest
  claim every fork in tree.forks { result.lowest < fork.height < result.highest }

  tallest = tree.forks.map(fork => fork.height).max() else 0
  margin = max(tallest / 12, 4)
  Reach { lowest: -margin / 2, highest: tallest + margin }
}

// The height that's a fraction of the way down from the highest to the lowest.
pub fn Reach.height_at(self, fraction: F64) -> Int {
  height = F64(@highest) - fraction * F64(@highest - @lowest)
  height.round().to_int_clamped(@lowest, @highest)
}

pub fn Reach.fraction_of(self, height: Int) -> F64 {
  F64(@highest - height) / F64(@highest - @lowest)
}

// A tree hangs from `top` to `bottom`. Each member has a slot, and the first starts at `left`.
pub data Frame { reach: Reach, left: F64, slot: F64, count: Int, top: F64, bottom: F64 }

// The left edge of a member's slot.
pub fn Frame.edge(self, place: Int) -> F64 { @left + F64(place) * @slot }

pub fn Frame.middle(self, place: Int) -> F64 { @edge(place) + @slot / 2.0 }

pub fn Frame.right(self) -> F64 { @edge(@count) }

pub fn Frame.y_at(self, fraction: F64) -> F64 { @top + fraction * (@bottom - @top) }

pub fn Frame.y_of(self, height: Int) -> F64 { @y_at(@reach.fraction_of(height)) }
