// A two-handed saw, and the control that moves it.
import ./frame { Frame }
import ./sawyer { sawyer }

// How far the blade sticks out past the first and last twigs.
const overhang = 4.0

// The saw's teeth point up, at the height of the cut.
pub view Saw(frame: Frame, work: sawyer) {
  live length = frame.right() - frame.left + 2.0 * overhang

  <g
    class="saw"
    class.held={work.is_held}
    style.translate="{frame.left - overhang}px {frame.y_of(work.height)}px"
  >
    <g class="stroke">
      <path class="blade" d={blade(@length)}/>
      <path class="gleam" d="M 10 11 H {@length - 10.0}"/>
      for i, x in [-4.0, @length + 4.0] key i {
        <rect class="handle" x={x - 6.0} y="-24" width="12" height="54" rx="6"/>
        <rect class="ferrule" x={x - 8.0} y="3" width="16" height="15" rx="2"/>
      }
    </g>
  </g>
}

fn blade(length: F64) -> Text {
  teeth = (length / 10.0).to_int_clamped(1, 1000)
  half = length / F64(2 * teeth)
  "M 0 5" + " l {half} -7 l {half} 7".repeat(teeth) + " v 12 Q {length / 2.0} 29 0 17 Z"
}

// Lies over the tree, and moves the saw with a pointer or the keys.
pub view SawControl(work: sawyer, frame: Frame, is_sideways: Bool = false) {
  live baskets = work.crops.size.with_noun("basket", "baskets")
  live along = (frame.left - 16.0, frame.right() - frame.left + 32.0)
  live across = (frame.top, frame.bottom - frame.top)
  live horizontal = if is_sideways { @across } else { @along }
  live vertical = if is_sideways { @along } else { @across }

  // An earlier control that was removed in the middle of a drag never heard its pointer lift.
  task drop_old_grip { work.put_back() }

  fn fraction(event: PointerEvent) -> F64 {
    if is_sideways { event.x / event.width } else { event.y / event.height }
  }

  fn grab(event: PointerEvent) {
    // A finger that misses the saw is scrolling the page.
    if event.button != 0 or (event.touch and event.target_is_self) { return }
    work.grab(event.id, fraction(event), not event.target_is_self)
  }

  fn press(event: KeyEvent) {
    if event.alt or event.ctrl or event.meta { return }
    match event.key {
      "ArrowUp" | "ArrowLeft" => work.step(-1)
      "ArrowDown" | "ArrowRight" => work.step(1)
      "Home" => work.step(-frame.count)
      "End" => work.step(frame.count)
      "Escape" => work.put_back()
      else => return
    }

    event.prevent_default()
  }

  <div
    class="saw-track"
    role="slider"
    tabindex="0"
    aria-label="Saw for the {work.subject.many}"
    aria-orientation={if is_sideways { "horizontal" } else { "vertical" }}
    aria-valuemin={work.reach.lowest}
    aria-valuemax={work.reach.highest}
    aria-valuenow={work.height}
    aria-valuetext={@baskets}
    style.left="{@horizontal.0}px"
    style.width="{@horizontal.1}px"
    style.top="{@vertical.0}px"
    style.height="{@vertical.1}px"
    on.pointerdown={grab(event)}
    on.pointermove={work.drag(event.id, fraction(event))}
    on.pointerup={work.release(event.id)}
    on.pointercancel={work.put_back()}
    on.keydown={press(event)}
  >
    <div
      class="saw-grip"
      class.held={work.is_held}
      style.--at="{frame.y_of(work.height) - frame.top}px"
    >
      <span class.beckoning={work.is_untouched}>
        if work.is_untouched { "↕ Drag the saw" } else { "↕ {@baskets}" }
      </span>
    </div>
  </div>
}
