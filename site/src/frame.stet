// The part of a drawing that's in view.
import ./anatomy { Figure }
import ./point { Point }

pub data Frame { low: Point, high: Point }

// The top of the perch is always in view, with enough sky that a small creature looks small.
const perch = Frame { low: Point(-170.0, -270.0), high: Point(170.0, 140.0) }

pub fn Frame.around(figures: [Figure]) -> Frame {
  var frame = perch
  for figure in figures {
    for limb in figure.limbs {
      for knot in limb.knots { frame.include(knot.at, 50.0) }
      frame.include(limb.tip(), limb.part.reach)
    }
  }

  frame
}

// The top of the crag, with the feet that stand on it.
const footing = Frame { low: Point(-100.0, 0.0), high: Point(120.0, 112.0) }

// In a frame of this size on the smallest phone, a button covers no more of the drawing than usual.
const close_size = 590.0

// Gives up as much sky, crag, wing tip and tail tip as a phone needs, but no joint or head of these
// figures.
pub fn Frame.closed_in_on(self, figures: [Figure]) -> Frame {
  var needed = footing
  for figure in figures {
    for joint in figure.joints { needed.include(joint, 50.0) }
    for limb in figure.limbs {
      if limb.part == :neck { needed.include(limb.tip(), limb.part.reach) }
    }
  }

  across = share_to_trim(@size().x, needed.size().x)
  down = share_to_trim(@size().y, needed.size().y)
  Frame {
    low: Point(@low.toward(needed.low, across).x, @low.toward(needed.low, down).y),
    high: Point(@high.toward(needed.high, across).x, @high.toward(needed.high, down).y),
  }
}

// How much of what isn't needed has to go.
fn share_to_trim(size: F64, needed: F64) -> F64 {
  if size <= close_size {
    0.0
  } else if needed >= close_size {
    1.0
  } else {
    (size - close_size) / (size - needed)
  }
}

fn Frame.include(edit self, center: Point, margin: F64) {
  @low = Point(min(@low.x, center.x - margin), min(@low.y, center.y - margin))
  @high = Point(max(@high.x, center.x + margin), max(@high.y, center.y + margin))
}

pub fn Frame.size(self) -> Point { @high - @low }

pub fn Frame.view_box(self) -> Text { "{@low.svg()} {@size().svg()}" }

// How far across and down the frame a point is, each from 0 to 1.
pub fn Frame.share(self, point: Point) -> Point {
  Point((point.x - @low.x) / @size().x, (point.y - @low.y) / @size().y)
}

// The nearest place to a point that's at least `margin` inside the frame.
pub fn Frame.keep_inside(self, point: Point, margin: F64) -> Point {
  Point(
    point.x.clamp(@low.x + margin, @high.x - margin),
    point.y.clamp(@low.y + margin, @high.y - margin),
  )
}

// It gets there exactly once it's close.
pub fn Frame.eased_toward(self, goal: Frame, share: F64) -> Frame {
  if (goal.low - @low).length() + (goal.high - @high).length() < 0.5 { return goal }
  Frame { low: @low.toward(goal.low, share), high: @high.toward(goal.high, share) }
}

// The widest that a joint's button may be. It's usually 58 units wide, but covers more of a large
// drawing on a phone, to stay the size of a fingertip. A phone's stage is a little lower than it's
// wide.
pub fn Frame.button_room(self) -> F64 { max(64.0, max(@size().x * 0.1, @size().y * 0.102)) }
