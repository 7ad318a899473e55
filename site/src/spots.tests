import random
import ./animation { Animation }
import ./draft { Draft }
import ./model
import ./position { Position }
import ./screen { Screen }
import ./series
import ./spread { spread }

test "with nothing in the way, buttons stay on their joints and tags hang at the lower right" {
  joints = [Point(0.0, 0.0), Point(200.0, 0.0)]
  frame = Frame { low: Point(-300.0, -300.0), high: Point(300.0, 300.0) }
  spots = arrange(spread(joints, [], frame), frame)
  expect spots.map(spot => spot.at) == joints
  expect spots.all(spot => spot.tag_side.degrees().is_near(45.0, 0.001))
}

test "a tag keeps off a bone, and a bone that's too short to show is drawn out" {
  joints = [Point(0.0, 0.0), Point(50.0, 50.0)]
  frame = Frame { low: Point(-300.0, -300.0), high: Point(300.0, 300.0) }
  spots = arrange(spread(joints, [(0, 1)], frame), frame)
  expect (spots[0].at - spots[1].at).length() > 1.3 * frame.button_room()
  expect (spots[0].tag_side.degrees() - 45.0).abs() > 40.0
}

test "joints in the very same place are parted" {
  frame = Frame { low: Point(-300.0, -300.0), high: Point(300.0, 300.0) }
  joints = List.filled(each(2, 3, 5), Point(0.0, 0.0))
  expect_all_clear(joints.map(at => Spot { at }), frame)
  expect_all_clear(spread(joints, [(0, 1)], frame), frame)
}

test "no button covers another, in whatever pose a player leaves a creature" (picks: List<u8>) {
  for stretch in series.all {
    var pose = copy stretch.puzzle.start
    for pick in picks {
      pose = model.crack(stretch.puzzle.skeleton, pose, Int(pick) % pose.size) else continue
    }

    figure = stretch.creature.anatomy.posed(pose)
    frame = Frame.around([figure])
    room = frame.button_room()
    on_joints = figure.joints.map(at => Spot { at })
    for seated in [on_joints, spread(figure.joints, stretch.puzzle.skeleton.bones, frame)] {
      places = arrange(seated, frame).map(spot => spot.at)
      for a in 0..places.size {
        for b in 0..a { expect (places[a] - places[b]).length() > room * 0.95 }
      }
    }
  }
}

test "no button or tag covers another or leaves the frame, wherever a long game wanders" (
  seed: u32,
) {
  var rng = random.new(seed)
  for stretch in series.all {
    (puzzle, anatomy) = (stretch.puzzle, stretch.creature.anatomy)
    var pose = copy puzzle.start
    for _ in 0..rng.below(200) {
      pose = model.crack(puzzle.skeleton, pose, rng.below(pose.size)) else continue
    }

    figure = anatomy.posed(pose)
    frame = Frame.around([figure, anatomy.posed(puzzle.start), anatomy.posed(puzzle.picture)])
    on_joints = figure.joints.map(at => Spot { at })
    for seated in [on_joints, spread(figure.joints, puzzle.skeleton.bones, frame)] {
      expect_all_clear(seated, frame)

      // Each button is still near enough to its joint to be taken for it.
      for joint, spot in arrange(seated, frame) {
        expect (spot.at - figure.joints[joint]).length() < 1.5 * frame.button_room()
      }
    }
  }
}

test "no button or tag covers another or leaves the frame, however a maker poses a creature" (
  seed: u32,
  shape: Screen,
) {
  var rng = random.new(seed)
  for creature in series.creatures {
    // Limbs cross most when the bends are at their limits.
    picture = creature.anatomy.joints.map(joint => {
      if seed % 2 == 0 {
        rng.below(2 * joint.limit + 1) - joint.limit
      } else {
        (rng.below(2) * 2 - 1) * joint.limit
      }
    })

    draft = Draft.resumed(creature, picture, []) else panic("the picture was refused")
    shown = Animation.resting(Position.of_draft(draft), shape)
    expect_no_overlap(shown.spots(creature.anatomy.posed(picture).joints), shown.camera)
  }
}

fn expect_all_clear(seated: [Spot], frame: Frame) {
  expect_no_overlap(arrange(seated, frame), frame)
}

// At its largest, a tag is 0.7 of a button's width from its button, and fits a circle of radius
// 0.36.
fn expect_no_overlap(spots: [Spot], frame: Frame) {
  room = frame.button_room()
  circles = spots.flat_map(spot => [
    (spot.at, 0.48 * room),
    (spot.at + spot.tag_side * (0.7 * room), 0.36 * room),
  ])
  for a, (middle, radius) in circles {
    expect frame.low.x <= middle.x - radius and middle.x + radius <= frame.high.x
    expect frame.low.y <= middle.y - radius and middle.y + radius <= frame.high.y
    for (other, other_radius) in circles[..a / 2 * 2] {
      expect (middle - other).length() >= radius + other_radius
    }
  }
}
