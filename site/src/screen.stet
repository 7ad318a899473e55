// The shape of the window, which decides how a creature is laid out.

pub type Screen = other | upright

pub var shape = measure()

// This is the upright layout of styles/small-screens.css.
fn measure() -> Screen {
  if Window.matches_media("(max-width: 52rem) and (orientation: portrait)") {
    :upright
  } else {
    :other
  }
}

task follow_window {
  loop {
    await Window.wait_for(["resize"])
    @shape = measure()
  }
}
