// The state of one tree and its saw.
import ./frame
import ./gaps { Measure }
import ./growing
import ./growth
import ./harvest
import ./notches
import ./sheet { Sheet }
import ./words { Subject }

// A pointer that's dragging the saw. `offset` keeps the saw from jumping to the pointer's middle,
// and `before` is where to put it back.
data Grip { pointer: Int, offset: F64, before: Int? }

pub helper sawyer(given: Sheet, about: Subject, measured: Measure) {
  var chosen: Int? = none
  var grip: Grip? = none

  // The height that a link gave the saw.
  var sent: Int? = none

  // The member whose portrait is open.
  pub var picked: Int? = none

  pub live sheet = given
  pub live table = given.table
  pub live subject = about
  pub live measure = measured
  pub live scale = @table.scale()
  pub live tree = growing.grow(@table, @measure)
  pub live growth = growth.growth(@tree)
  pub live is_grown = @growth.level is none
  pub live reach = frame.reach_of(@tree)

  // Reading this doesn't grow the tree, which is slow for a large one that's out of sight.
  pub live placed = @chosen else @sent
  pub live height = @placed else notches.suggested(@tree)

  // The labels are only worked out again when the saw passes a fork.
  live notch = notches.stepped(@tree, @height, 0)
  pub live crops = harvest.harvest(@table, @tree, @notch, about)

  pub live is_held = @grip is not none
  pub live is_untouched = @chosen is none

  pub fn pick(member: Int?) { @picked = member }

  // A link can be written by hand. A height that's out of reach cuts as the nearest end does.
  pub fn start_at(height_in_link: Int?) {
    @sent = height_in_link.map(at => at.clamp(@reach.lowest, @reach.highest))
    (@chosen, @grip, @picked) = (none, none, none)
  }

  pub fn step(steps: Int) {
    @growth.finish()
    @chosen = notches.stepped(@tree, @height, steps)
  }

  // `fraction` is how far down the pointer is. If it missed the saw, the saw comes to it.
  pub fn grab(pointer: Int, fraction: F64, is_on_saw: Bool) {
    if @grip is some(held) and held.pointer != pointer { return }
    offset = if is_on_saw { @reach.fraction_of(@height) - fraction } else { 0.0 }
    @grip = Grip { pointer, offset, before: @chosen }
    drag(pointer, fraction)
  }

  pub fn drag(pointer: Int, fraction: F64) {
    if @grip is some(held) and held.pointer == pointer {
      @chosen = @reach.height_at(fraction + held.offset)
    }
  }

  pub fn release(pointer: Int) {
    if @grip?.pointer == pointer { @grip = none }
  }

  pub fn put_back() {
    held = @grip else return
    @chosen = held.before
    @grip = none
  }
}
