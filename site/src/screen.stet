// The pictures are laid out in the screen's own pixels, so that their words are never shrunk.

var window_width = Window.size().0

// How wide a picture can be without scrolling.
pub live room = F64((@window_width - 32).clamp(300, 1320))

task follow_window {
  loop {
    await Window.wait_for(["resize"])
    @window_width = Window.size().0
  }
}
