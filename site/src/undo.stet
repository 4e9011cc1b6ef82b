// Offers to undo a change. A large table can freeze the page for longer than a toast lasts, so the
// offer is timed by the page's frames, and not by the clock.
import widgets/toasts

// Ten seconds are promised, and the rest is to spare.
const offer_ms = 12_000.0

// A page that takes longer than this over a frame isn't responding.
const longest_frame_ms = 100.0

// Waits until the offer has gone, and gives true if it was taken.
pub fn offer(text: Str) -> Bool {
  await race(
    () => await toasts.show_with_button(text, "Undo", duration: 0s),
    () => {
      await run_out()
      false
    },
  )
}

fn run_out() {
  var last = await Window.next_frame(), left = offer_ms
  while left > 0.0 {
    now = await Window.next_frame()
    if now - last <= longest_frame_ms { left -= now - last }
    last = now
  }

  // As any toast does, it stays for someone who is about to press it.
  while not Window.find(".toast:hover, .toast:focus-within", "").is_empty() { await sleep(2s) }
}
