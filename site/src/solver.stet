// Finds the fewest cracks between two poses. A crack is its own inverse, so the search can spread
// from both ends at once and meet in the middle.
import ./skeleton { Pose, Skeleton }

// `reached` has the crack that first led to each pose, which is none for the pose it began at.
type Search { reached: Map<Pose, Int?>, edge: List<Pose> }

fn Search.new(origin: [Int]) -> Search {
  var reached = Map<Pose, Int?>()
  reached[origin] = none
  Search { reached, edge: [origin] }
}

// Goes one crack further, and returns the first pose that the other search has reached too.
fn Search.spread(edit self, skeleton: Skeleton, other: Search) -> Pose? {
  for pose in replace(edit @edge, []) {
    for joint in 0..pose.size {
      next = skeleton.cracked(pose, joint)
      if not skeleton.overstrained(next).is_empty() or @reached.has(next) { continue }
      @reached[next] = joint
      if other.reached.has(next) { return next }
      @edge.push(next)
    }
  }

  none
}

fn Search.route_back(self, skeleton: Skeleton, from: [Int]) -> List<Int> {
  var route = List<Int>(), pose: Pose = from
  while @reached.get(pose) is some(some(joint)) {
    route.push(joint)
    pose = skeleton.cracked(pose, joint)
  }

  route
}

// Returns none if there's no route within the limits that takes `max_cracks` or fewer.
pub fn shortest_route(skeleton: Skeleton, from: [Int], to: [Int], max_cracks: Int) -> List<Int>? {
  if from == to { return some([]) }

  var forward = Search(from), backward = Search(to)
  for _ in 0..max_cracks {
    if forward.edge.is_empty() or backward.edge.is_empty() { return none }
    meeting = if forward.edge.size <= backward.edge.size {
      forward.spread(skeleton, backward)
    } else {
      backward.spread(skeleton, forward)
    }

    if meeting is some(pose) {
      return forward.route_back(skeleton, pose).reversed() + backward.route_back(skeleton, pose)
    }
  }

  none
}
