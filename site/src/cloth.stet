// The layout of the loom: the members' tree on top, the books' tree at the side, and the ratings
// woven between them.
import ./frame { Frame }
import ./ratings { Scale }
import ./scene
import ./tree { Tree }

// How far a sawn branch is from its tree, which leaves room for the blade.
pub const drop = 26.0

// The books' frame lies on its side, so its `left` is a y, and its `top` and `bottom` are xs.
pub data Cloth { width: F64, members: Frame, books: Frame }

pub fn Cloth.new(member_tree: Tree, book_tree: Tree, room: F64) -> Cloth {
  (tree_end, spine) = if room < 700.0 { (90.0, 92.0) } else { (240.0, 136.0) }
  (left, margin, count) = (tree_end + drop + spine + 8.0, 28.0, member_tree.order.size)
  slot = ((room - left - margin) / F64(count)).clamp(24.0, 110.0)
  members = Frame {
    reach: frame.reach_of(member_tree),
    left,
    slot,
    count,
    top: 26.0,
    bottom: 150.0,
  }

  books = Frame {
    reach: frame.reach_of(book_tree),
    left: members.bottom + drop + scene.hang_for(slot) + 10.0,
    slot: if book_tree.order.size <= 10 { 40.0 } else { 26.0 },
    count: book_tree.order.size,
    top: 26.0,
    bottom: tree_end,
  }

  Cloth { width: members.right() + margin, members, books }
}

pub fn Cloth.height(self) -> F64 { @books.right() + 28.0 }

pub const tones = 5

// Which of the dyes a rating gets, from the lowest to the highest.
pub fn tone(rating: Int, scale: Scale) -> Int {
  (scale.fraction(rating) * F64(tones - 1)).round().to_int_clamped(0, tones - 1)
}
