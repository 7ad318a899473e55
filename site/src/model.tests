// A slow, plain version of the brief for tests to compare with. It shares no code with the rules.
import ./skeleton { Skeleton }

// The pose that a crack would give if there were no limits.
pub fn strained(skeleton: Skeleton, pose: [Int], joint: Int) -> List<Int> {
  var next: List<Int> = pose
  next[joint] = -pose[joint]
  for (a, b) in skeleton.bones {
    if a == joint { next[b] += pose[joint] }
    if b == joint { next[a] += pose[joint] }
  }

  next
}

// Returns none if the crack is refused.
pub fn crack(skeleton: Skeleton, pose: [Int], joint: Int) -> List<Int>? {
  next = strained(skeleton, pose, joint)
  for i, bend in next {
    if bend > skeleton.limits[i] or bend < -skeleton.limits[i] { return none }
  }

  next
}

pub fn play(skeleton: Skeleton, from: [Int], route: [Int]) -> List<Int>? {
  var pose: List<Int> = from
  for joint in route { pose = try crack(skeleton, pose, joint) }
  pose
}

pub fn fewest_cracks(skeleton: Skeleton, from: [Int], to: [Int]) -> Int? {
  var seen = Set<List<Int>>(), waiting = Deque<(List<Int>, Int)>()
  seen.add(from)
  waiting.push_back((from, 0))
  while waiting.pop_front() is some((pose, count)) {
    if pose == to { return count }
    for joint in 0..pose.size {
      next = crack(skeleton, pose, joint) else continue
      if seen.has(next) { continue }
      seen.add(next)
      waiting.push_back((next, count + 1))
    }
  }

  none
}
