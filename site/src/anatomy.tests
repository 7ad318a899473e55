// A neck goes up from the hips, a tail goes left, and a wing goes right from the chest. A unit of
// bend is a right angle, or half that at a fork, so that the places can be worked out by hand.
const stick = Anatomy {
  joints: [
    Joint { name: "Hips", limit: 2, rest: Point(0.0, 0.0), girth: 9.0 },
    Joint { name: "Chest", limit: 3, rest: Point(0.0, -10.0), girth: 8.0 },
    Joint { name: "Wing", limit: 4, rest: Point(20.0, -10.0), girth: 7.0 },
  ],
  limbs: [
    Limb { part: :neck, joints: [0, 1], tip: Point(0.0, -40.0), swing: 90.0 },
    Limb { part: :tail, joints: [0], tip: Point(-50.0, 0.0), swing: -90.0 },
    Limb { part: :wing, joints: [1, 2], tip: Point(25.0, -10.0), swing: -90.0 },
  ],
}

fn tips(pose: [Int]) -> List<(F64, F64)> {
  stick.posed(pose).limbs.map(limb => (limb.tip().x.round(), limb.tip().y.round()))
}

test "the skeleton has a bone between each pair of joints that follow on a limb" {
  expect stick.skeleton() == Skeleton { limits: [2, 3, 4], bones: [(0, 1), (1, 2)] }
}

test "a bend turns all that lies beyond its joint, and nothing else" {
  expect tips([0, 0, 0]) == [(0.0, -40.0), (-50.0, 0.0), (25.0, -10.0)]
  expect tips([0, 0, 1]) == [(0.0, -40.0), (-50.0, 0.0), (20.0, -15.0)]
  expect tips([0, -2, 0]) == [(-30.0, -10.0), (-50.0, 0.0), (0.0, -35.0)]
  expect tips([2, 0, 0]) == [(40.0, 0.0), (0.0, 50.0), (10.0, 25.0)]
}

test "bends along a limb add up" {
  expect tips([2, 2, 1]) == [(10.0, 30.0), (0.0, 50.0), (-10.0, 5.0)]
}
