// The shape of the window, which decides how a creature is laid out.

// A phone is upright, and 360 by 640 or more. On anything smaller, a closer view would shrink the
// buttons.
pub type Screen = other | upright | phone

pub var shape = measure()

// These go with the layouts of styles/small-screens.css.
fn measure() -> Screen {
  if not Window.matches_media("(max-width: 52rem) and (orientation: portrait)") { return :other }
  is_phone =
    Window.matches_media("(min-width: 22.5rem) and (max-width: 36rem) and (min-height: 40rem)")
  if is_phone { :phone } else { :upright }
}

task follow_window {
  loop {
    await Window.wait_for(["resize"])
    @shape = measure()
  }
}
