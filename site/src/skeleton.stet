// The rule of a crack. A joint is known by its index, and a pose lists each joint's bend.

pub type Pose = List<Int>

// A joint may bend as far as its limit in either direction. Each bone links two joints.
pub data Skeleton { limits: List<Int>, bones: List<(Int, Int)> }

pub fn Skeleton.size(self) -> Int { @limits.size }

pub fn Skeleton.adjoins(self, a: Int, b: Int) -> Bool {
  a != b and (@bones.has((a, b)) or @bones.has((b, a)))
}

// Whether the pose has a bend for every joint, and each is within its limit.
pub spec fn Skeleton.allows(self, pose: [Int]) -> Bool {
  pose.size == @limits.size
    and (every joint in 0..pose.size { -@limits[joint] <= pose[joint] <= @limits[joint] })
}

// The same test, for code to run. The pose may come from outside, with any numbers at all.
pub fn Skeleton.fits(self, pose: [Int]) -> Bool {
  claim result == @allows(pose)

  if pose.size != @limits.size { return false }
  for joint, bend in pose {
    if not (-@limits[joint] <= bend <= @limits[joint]) { return false }
  }

  true
}

// The brief's rule: a crack flips the joint's sign, and adds its old bend to each adjoining joint.
pub spec fn Skeleton.after_crack(self, pose: [Int], joint: Int) -> [Int] {
  range_list(0, pose.size).map(other => {
    if other == joint {
      -pose[joint]
    } else if @bones.has((joint, other)) or @bones.has((other, joint)) {
      pose[other] + pose[joint]
    } else {
      pose[other]
    }
  })
}

// The pose that a crack would give, whether or not the limits allow it.
pub fn Skeleton.cracked(self, pose: [Int], joint: Int) -> Pose {
  require 0 <= joint < pose.size
  claim result == @after_crack(pose, joint)

  strain = pose[joint]
  List.filled_by(pose.size, other => {
    if other == joint {
      -strain
    } else if @adjoins(joint, other) {
      pose[other] + strain
    } else {
      pose[other]
    }
  })
}

// The joints that are beyond their limits in this pose.
pub fn Skeleton.overstrained(self, pose: [Int]) -> List<Int> {
  require pose.size == @limits.size
  claim every joint: Int {
    result.has(joint) == (0 <= joint < pose.size and pose[joint].abs() > @limits[joint])
  }

  claim result.is_empty() == @allows(pose)

  var joints = List<Int>()
  for joint, bend in pose {
    if bend.abs() > @limits[joint] { joints.push(joint) }
  }

  joints
}

pub proof fn cracking_twice_restores(skeleton: Skeleton, pose: [Int], joint: Int) {
  require 0 <= joint < pose.size
  claim skeleton.after_crack(skeleton.after_crack(pose, joint), joint) == pose
}

// Whether cracking the trail's joints, from its last to its first, leads from one pose to the other
// with every pose on the way inside the limits.
pub spec fn Skeleton.unwinds(self, from: [Int], trail: [Int], to: [Int]) -> Bool {
  claim if result { @allows(from) and @allows(to) }

  if not @allows(from) { return false }
  joint = trail.last() else return from == to
  0 <= joint < from.size and @unwinds(@after_crack(from, joint), trail[..trail.size - 1], to)
}

// Whether every way from one pose to the other within the limits takes this many cracks or more.
pub spec fn Skeleton.takes_at_least(self, from: [Int], to: [Int], cracks: Int) -> Bool {
  every trail: List<Int> {
    if @unwinds(from, trail, to) { trail.size >= cracks }
  }
}

pub spec fn Skeleton.takes_exactly(self, from: [Int], to: [Int], cracks: Int) -> Bool {
  @takes_at_least(from, to, cracks) and not @takes_at_least(from, to, cracks + 1)
}

pub spec fn Skeleton.is_shortest(self, from: [Int], trail: [Int], to: [Int]) -> Bool {
  @unwinds(from, trail, to) and @takes_at_least(from, to, trail.size)
}

pub proof fn trails_join(
  skeleton: Skeleton,
  from: [Int],
  near: [Int],
  via: [Int],
  far: [Int],
  to: [Int],
) {
  require skeleton.unwinds(from, near, via) and skeleton.unwinds(via, far, to)
  claim skeleton.unwinds(from, far + near, to)

  if near.last() is some(joint) {
    trails_join(skeleton, skeleton.after_crack(from, joint), near[..near.size - 1], via, far, to)
  }
}

// Each crack is its own undo, so a trail can be followed from either end.
pub proof fn trails_reverse(skeleton: Skeleton, from: [Int], trail: [Int], to: [Int]) {
  require skeleton.unwinds(from, trail, to)
  claim skeleton.unwinds(to, trail.reversed(), from)

  if trail.last() is some(joint) {
    spec next = skeleton.after_crack(from, joint)
    spec rest = trail[..trail.size - 1]
    trails_reverse(skeleton, next, rest, to)
    trails_join(skeleton, to, rest.reversed(), next, [joint], from)
  }
}

// The first crack of a shortest way leaves a pose that's exactly one crack nearer.
pub proof fn first_crack_is_nearer(skeleton: Skeleton, from: [Int], trail: List<Int>, to: [Int]) {
  require skeleton.is_shortest(from, trail, to) and trail.size > 0

  spec joint = trail[trail.size - 1]
  spec next = skeleton.after_crack(from, joint)
  claim skeleton.takes_exactly(next, to, trail.size - 1)

  prove every other: List<Int> {
    if skeleton.unwinds(next, other, to) and other.size < trail.size {
      other.size >= trail.size - 1
    }
  } by {
    prove skeleton.unwinds(from, other + [joint], to)
  }
}
