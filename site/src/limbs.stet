// The shapes of a tree's limbs and leaves.
import ./frame { Frame }
import ./tree { Basket, Tree }

pub data Point { x: F64, y: F64 }

fn Point.path(self) -> Text { "{@x.to_fixed(1)} {@y.to_fixed(1)}" }

fn Point.moved(self, angle: F64, distance: F64) -> Point {
  Point { x: @x + distance * angle.cos(), y: @y + distance * angle.sin() }
}

// A limb runs down from a fork, and carries the members from `start` up to `end`. Branches that
// have no book in common are only tied together, so their limbs are ropes.
pub data Limb { start: Int, end: Int, from: Point, to: Point, width: F64, is_rope: Bool }

// How far the first limb reaches above its frame.
pub const stem = 26.0

// Returns all of a tree's limbs, beginning with the one that the others hang from.
pub fn limbs_of(tree: Tree, frame: Frame) -> List<Limb> {
  root = crotch(tree, frame, 0, tree.order.size)
  limbs_below(tree, frame, 0, tree.order.size, Point { x: root.x, y: frame.top - stem }, false)
}

fn limbs_below(
  tree: Tree,
  frame: Frame,
  start: Int,
  end: Int,
  from: Point,
  is_rope: Bool,
) -> List<Limb> {
  to = crotch(tree, frame, start, end)
  thickest =
    min(frame.slot * F64(frame.count) / 45.0, (frame.bottom - frame.top) / 11.0).clamp(9.0, 22.0)
  width = max(thickest * (F64(end - start) / F64(frame.count)).pow(0.72), 1.6)
  limb = Limb { start, end, from, to, width: if is_rope { 4.0 } else { width }, is_rope }
  fork = top_fork(tree, start, end) else return [limb]
  are_strangers = tree.forks[fork].gap.shared == 0
  [limb]
    + limbs_below(tree, frame, start, fork + 1, to, are_strangers)
    + limbs_below(tree, frame, fork + 1, end, to, are_strangers)
}

// The last fork to have grown among these members, which is the one that holds them together.
fn top_fork(tree: Tree, start: Int, end: Int) -> Int? {
  List.filled_by(end - start - 1, i => start + i).max_by(fork => tree.forks[fork].step)
}

// Where a limb ends. A fork is above the line between its two sides, so that limbs never cross.
fn crotch(tree: Tree, frame: Frame, start: Int, end: Int) -> Point {
  fork = top_fork(tree, start, end)
    else return Point { x: frame.middle(start), y: frame.bottom + 4.0 }
  Point { x: frame.edge(fork + 1), y: frame.y_of(tree.forks[fork].height) }
}

// The higher this is, the longer a limb runs sideways before it droops.
const droop = 1.7

// The point that's a fraction `along` the limb.
fn Limb.at(self, along: F64) -> Point {
  rest = 1.0 - along
  sway = (along * 7.0 + F64(@start * 3 + @end)).sin() * along * rest * (@to.y - @from.y) / 18.0
  Point {
    x: @to.x - (@to.x - @from.x) * rest * rest + sway,
    y: @from.y + (@to.y - @from.y) * along.pow(droop),
  }
}

fn Limb.heading(self, along: F64) -> F64 {
  (before, after) = (@at(max(along - 0.01, 0.0)), @at(min(along + 0.01, 1.0)))
  (after.y - before.y).atan2(after.x - before.x)
}

fn Limb.radius(self, along: F64) -> F64 { @width * (0.72 - 0.24 * along) }

// How far along the limb it passes the level `y`.
fn Limb.along_at(self, y: F64) -> F64 {
  if y <= @from.y { return 0.0 }
  if y >= @to.y { return 1.0 }
  ((y - @from.y) / (@to.y - @from.y)).pow(1.0 / droop)
}

// The part of a limb from one fraction of its length to another.
pub data Piece { limb: Limb, first: F64 = 0.0, last: F64 = 1.0 }

fn Limb.is_within(self, basket: Basket) -> Bool { basket.start <= @start and @end <= basket.end() }

fn Limb.holds(self, basket: Basket) -> Bool { basket.start == @start and @end == basket.end() }

// What's left on the tree after a saw at `saw_y` has filled these baskets.
pub fn standing(limbs: [Limb], baskets: [Basket], saw_y: F64) -> List<Piece> {
  limbs.filter_map(limb => match baskets.first_where(basket => limb.is_within(basket)) {
    some(basket) if limb.holds(basket) => some(Piece { limb, last: limb.along_at(saw_y) })
    some(_) => none
    none => some(Piece { limb })
  })
}

// What falls into one basket.
pub fn fallen(limbs: [Limb], basket: Basket, saw_y: F64) -> List<Piece> {
  limbs
    .filter(limb => limb.is_within(basket))
    .map(limb => Piece { limb, first: if limb.holds(basket) { limb.along_at(saw_y) } else { 0.0 } })
}

// The wood that has grown, from the twigs up to `y`.
pub fn grown(limbs: [Limb], y: F64) -> List<Piece> {
  limbs.filter(limb => limb.to.y >= y).map(limb => Piece { limb, first: limb.along_at(y) })
}

const quarter_turn = 1.5707963
const outline_steps = 14

// An SVG path round the piece. It tapers, and is rounded at each end that hasn't been sawn.
pub fn Piece.outline(self) -> Text {
  steps =
    List.filled_by(outline_steps + 1, i => @first + (@last - @first) * F64(i) / F64(outline_steps))
  near = steps.map(along => @side(along, -quarter_turn).path()).join(" L ")
  far = steps.reversed().map(along => @side(along, quarter_turn).path()).join(" L ")
  tip = if @last == 1.0 { "A 1 1 0 0 1" } else { "L" }
  heel = if @first == 0.0 { "A 1 1 0 0 1 {@side(0.0, -quarter_turn).path()}" } else { "" }
  "M {near} {tip} {far} {heel} Z"
}

fn Piece.side(self, along: F64, turn: F64) -> Point {
  @limb.at(along).moved(@limb.heading(along) + turn, @limb.radius(along))
}

// An SVG path of the piece's leaves. They depend only on the limb, so a saw doesn't move them.
pub fn Piece.leaves(self, size: F64) -> Text {
  if @limb.is_rope { return "" }
  length = (@limb.to.x - @limb.from.x).hypot(@limb.to.y - @limb.from.y)
  count = (length / (size * 1.25)).to_int_clamped(0, 14)
  var path = ""
  for i in 0..count {
    jitter = F64((@limb.start * 7 + @limb.end * 13 + i * 29) % 10) / 10.0
    along = 0.15 + 0.8 * (F64(i) + jitter * 0.8) / F64(count)
    if along < @first or along >= @last { continue }
    side = if (i + @limb.start) % 2 == 0 { 1.0 } else { -1.0 }
    angle = @limb.heading(along) + side * (0.6 + 0.5 * jitter)
    path += leaf(@side(along, side * quarter_turn), angle, size * (0.8 + 0.4 * jitter))
  }

  path
}

// An SVG path of one leaf, which points away from its base.
pub fn leaf(base: Point, angle: F64, length: F64) -> Text {
  (left, right) = (base.moved(angle - 0.8, length * 0.62), base.moved(angle + 0.8, length * 0.62))
  "M {base.path()} Q {left.path()} {base.moved(angle, length).path()} Q {right.path()} {base.path()} "
}
