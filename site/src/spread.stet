// Where the buttons and tags should come to rest in a pose, so that each bone shows, and each tag
// is plainly its own button's. A crowded pose gets as near to that as it can.
import ./frame { Frame }
import ./point { Point }
import ./spots { Spot, lower_right, overlap, tag_distance, tag_radius }

// As shares of a button's width, the distances that are wanted between the middles of things.
const button_to_button = 1.38
const button_to_bone = 0.7
const tag_to_button = 1.14
const tag_to_tag = 0.82
const tag_to_bone = 0.48

// Any further from its joint than this, and a button wouldn't seem to belong to it.
const furthest_from_joint = 0.9

const max_rounds = 40

// The sides on which a tag may hang, from the lower right around to the upper left.
const sides: List<Point> = List.filled_by(24, i => {
  lower_right.rotated(F64((i + 1) / 2) * (if i % 2 == 0 { 15.0 } else { -15.0 }))
})

type Crowd { spots: List<Spot>, bones: [(Int, Int)], frame: Frame, room: F64 }

// How some things push on a button or a tag. Opposite pushes cancel in `sum`, but not in `strain`.
data Push { sum: Point = Point {}, strain: F64 = 0.0 }

pub fn spread(joints: [Point], bones: [(Int, Int)], frame: Frame) -> List<Spot> {
  room = frame.button_room()
  var crowd = Crowd { spots: joints.map(at => Spot { at }), bones, frame, room }
  for _ in 0..max_rounds {
    var has_moved = false
    for joint, home in joints {
      crowd.spots[joint].tag_side = crowd.clearest_side(joint)
      spot = crowd.spots[joint]
      step =
        crowd.push_on_button(joint).sum * 0.5 + crowd.push_on_tag(joint, spot.tag_side).sum * 0.3
      if step.length() < 0.003 * room { continue }
      away = spot.at + step - home
      crowd.spots[joint].at =
        home + away.with_length(min(away.length(), furthest_from_joint * room))
      has_moved = true
    }

    if not has_moved { break }
  }

  crowd.spots
}

// The first side that's clear, or else the least crowded.
fn Crowd.clearest_side(self, joint: Int) -> Point {
  var best = sides[0], least = F64.infinity()
  for side in sides {
    strain = @push_on_tag(joint, side).strain
    if strain == 0.0 { return side }
    if strain < least { (best, least) = (side, strain) }
  }

  best
}

fn Crowd.push_on_button(self, joint: Int) -> Push {
  at = @spots[joint].at
  var push = Push {}
  push.add(@frame.keep_inside(at, 0.5 * @room) - at)
  for other, spot in @spots {
    if other == joint { continue }
    push.add(overlap(at, spot.at, button_to_button * @room))
    push.add(overlap(at, spot.tag(@room), tag_to_button * @room) * 0.5)
  }

  for (from, to) in @bones {
    if from == joint or to == joint { continue }
    push.add(overlap(at, at.nearest_on(@spots[from].at, @spots[to].at), button_to_bone * @room))
  }

  push
}

fn Crowd.push_on_tag(self, joint: Int, side: Point) -> Push {
  at = @spots[joint].at + side * (tag_distance * @room)
  var push = Push {}
  push.add(@frame.keep_inside(at, tag_radius * @room) - at)
  for other, spot in @spots {
    if other == joint { continue }
    push.add(overlap(at, spot.at, tag_to_button * @room))
    push.add(overlap(at, spot.tag(@room), tag_to_tag * @room))
  }

  for (from, to) in @bones {
    push.add(overlap(at, at.nearest_on(@spots[from].at, @spots[to].at), tag_to_bone * @room))
  }

  push
}

fn Push.add(edit self, more: Point) {
  @sum = @sum + more
  @strain += more.dot(more)
}
