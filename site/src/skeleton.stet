// The rule of a crack. A joint is known by its index, and a pose lists each joint's bend.

pub type Pose = List<Int>

// A joint may bend as far as its limit in either direction. Each bone links two joints.
pub data Skeleton { limits: List<Int>, bones: List<(Int, Int)> }

pub fn Skeleton.size(self) -> Int { @limits.size }

pub fn Skeleton.adjoins(self, a: Int, b: Int) -> Bool {
  a != b and (@bones.has((a, b)) or @bones.has((b, a)))
}

// Whether the pose has a bend for every joint, and each is within its limit.
pub spec fn Skeleton.allows(self, pose: [Int]) -> Bool {
  pose.size == @limits.size
    and (every joint in 0..pose.size { -@limits[joint] <= pose[joint] <= @limits[joint] })
}

// The brief's rule: a crack flips the joint's sign, and adds its old bend to each adjoining joint.
pub spec fn Skeleton.after_crack(self, pose: [Int], joint: Int) -> [Int] {
  range_list(0, pose.size).map(other => {
    if other == joint {
      -pose[joint]
    } else if @bones.has((joint, other)) or @bones.has((other, joint)) {
      pose[other] + pose[joint]
    } else {
      pose[other]
    }
  })
}

// The pose that a crack would give, whether or not the limits allow it.
pub fn Skeleton.cracked(self, pose: [Int], joint: Int) -> Pose {
  require 0 <= joint < pose.size
  claim result == @after_crack(pose, joint)

  strain = pose[joint]
  List.filled_by(pose.size, other => {
    if other == joint {
      -strain
    } else if @adjoins(joint, other) {
      pose[other] + strain
    } else {
      pose[other]
    }
  })
}

// The joints that are beyond their limits in this pose.
pub fn Skeleton.overstrained(self, pose: [Int]) -> List<Int> {
  require pose.size == @limits.size
  claim every joint: Int {
    result.has(joint) == (0 <= joint < pose.size and pose[joint].abs() > @limits[joint])
  }

  claim result.is_empty() == @allows(pose)

  var joints = List<Int>()
  for joint, bend in pose {
    if bend.abs() > @limits[joint] { joints.push(joint) }
  }

  joints
}

pub proof fn cracking_twice_restores(skeleton: Skeleton, pose: [Int], joint: Int) {
  require 0 <= joint < pose.size
  claim skeleton.after_crack(skeleton.after_crack(pose, joint), joint) == pose
}

// Whether cracking the trail's joints, from its last to its first, leads from one pose to the other
// with every pose on the way inside the limits.
pub spec fn Skeleton.unwinds(self, from: [Int], trail: [Int], to: [Int]) -> Bool {
  claim if result { @allows(from) and @allows(to) }

  if not @allows(from) { return false }
  joint = trail.last() else return from == to
  0 <= joint < from.size and @unwinds(@after_crack(from, joint), trail[..trail.size - 1], to)
}
