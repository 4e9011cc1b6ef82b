// Plays a tree's growth, from its twigs up.
import ./frame
import ./joins { Join }
import ./tree { Tree }

// The stem reaches a little past the top of the frame.
const fully_grown = -0.1

pub helper growth(tree: Tree) {
  // How far the wood has grown, as a fraction of the way down the frame. It's none once it's done.
  pub var level: F64? = none

  // The join that's being explained, when the growth is played slowly.
  pub var join: Join? = none

  pub fn is_joining(member: Int) -> Bool {
    @join is some(join) and (join.left.has(member) or join.right.has(member))
  }

  pub action play(is_explained: Bool) {
    restart if running

    (@level, @join) = (none, none)
    if prefers_stillness() and not is_explained { return }
    @level = 1.0
    if is_explained {
      for next in joins.history(tree) {
        @join = next
        await rise_to(frame.reach_of(tree).fraction_of(next.fork.height), 500.0)
        await sleep(1.5s)
      }
    }

    await rise_to(fully_grown, if is_explained { 300.0 } else { 1800.0 })
    (@level, @join) = (none, none)
  }

  pub fn finish() {
    play.stop()
    (@level, @join) = (none, none)
  }

  fn rise_to(target: F64, milliseconds: F64) {
    from = @level else return
    started = await Window.next_frame()
    var done = if prefers_stillness() { 1.0 } else { 0.0 }
    while done < 1.0 {
      @level = from + (target - from) * done * (2.0 - done)
      done = ((await Window.next_frame()) - started) / milliseconds
    }

    @level = target
  }
}

fn prefers_stillness() -> Bool { Window.matches_media("(prefers-reduced-motion: reduce)") }
