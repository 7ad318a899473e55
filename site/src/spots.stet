// Where each joint's button and tag go, so that none covers another or leaves the frame.
import ./frame { Frame }
import ./point { Point }

pub const lower_right = Point(1.0, 1.0).with_length(1.0)

// `tag_side` is one unit long, and points from the button to its tag.
pub data Spot { at: Point, tag_side: Point = lower_right }

// As shares of a button's width, how far off the middle of its tag is, and the radius of a circle
// that holds the tag. The styles for `.tag` keep within these.
pub const tag_distance = 0.7
pub const tag_radius = 0.38

// A crowd is cleared long before this, and most poses take one round or a few.
const max_rounds = 200

// A tag slides around its button if something's in the way. A button moves only in a crowd, as
// where limbs cross.
pub fn arrange(take spots: List<Spot>, frame: Frame) -> List<Spot> {
  room = frame.button_room()
  for _ in 0..max_rounds {
    var is_clear = true
    for a in 0..spots.size {
      if spots[a].come_inside(frame, room) { is_clear = false }
      for b in 0..spots.size {
        if a != b and make_way(edit spots, a, b, room) { is_clear = false }
      }
    }

    if is_clear { break }
  }

  spots
}

// Returns false if it was inside already.
fn Spot.come_inside(edit self, frame: Frame, room: F64) -> Bool {
  tag = @tag(room)
  @give_way(
    frame.keep_inside(@at, 0.5 * room) - @at,
    frame.keep_inside(tag, tag_radius * room) - tag,
    room,
  ) is not none
}

// Moves a's button and tag away from b's, and returns false if they were clear already.
fn make_way(edit spots: List<Spot>, a: Int, b: Int, room: F64) -> Bool {
  (own, other) = (spots[a], spots[b])
  if (own.at - other.at).length() > 2.0 * (tag_distance + tag_radius) * room { return false }
  on_button = overlap(own.at, other.at, room) * 0.5
  on_tag = overlap(own.tag(room), other.at, (tag_radius + 0.5) * room)
    + overlap(own.tag(room), other.tag(room), 2.0 * tag_radius * room)
  step = spots[a].give_way(on_button, on_tag, room) else return false
  spots[b].at = spots[b].at - step
  true
}

// Returns how far the button moved, or none if the pushes are too slight to see. A tag takes most
// of its own push, and passes on a little in case it's wedged.
fn Spot.give_way(edit self, on_button: Point, on_tag: Point, room: F64) -> Point? {
  if on_button.length() + on_tag.length() < 0.01 * room { return none }
  @tag_side = (@tag(room) + on_tag - @at).with_length(1.0)
  step = on_button + on_tag * 0.1
  @at = @at + step
  step
}

pub fn Spot.tag(self, room: F64) -> Point { @at + @tag_side * (tag_distance * room) }

// The move that would take one point to `gap` from another, if it's nearer than that.
pub fn overlap(point: Point, other: Point, gap: F64) -> Point {
  apart = point - other
  if apart.dot(apart) >= gap * gap { return Point {} }
  apart.with_length(gap - apart.length())
}
