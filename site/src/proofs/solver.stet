// Why no route is shorter than the first that's found. Each search holds every pose that's within
// its depth of its origin, so while they share no pose, a route is longer than both depths
// together.
part of solver

// Whether cracking each of a pose's first so many joints is refused, or leads to a pose that's been
// reached within so many cracks.
spec fn is_tried(reached: Reached, pose: [Int], joints: Int, cracks: Int) -> Bool {
  every joint in 0..joints {
    if reached.skeleton.allows(reached.skeleton.after_crack(pose, joint)) {
      reached.has_within(reached.skeleton.after_crack(pose, joint), cracks)
    }
  }
}

spec fn Search.has_true_edge(self) -> Bool {
  every pose in @edge {
    @reached.arrivals.get(pose) is some(arrival) and arrival.cracks == @depth
  }
}

// Each pose that the search has reached is on its edge, or else has had every crack tried.
spec fn Search.has_missed_nothing(self) -> Bool {
  @has_true_edge() and every pose, arrival in @reached.arrivals {
    arrival.cracks <= @depth
      and if arrival.cracks == @depth {
        @edge.has(pose)
      } else {
        is_tried(@reached, pose, pose.size, arrival.cracks + 1)
      }
  }
}

spec fn keeps_all(before: Reached, after: Reached) -> Bool {
  after.skeleton == before.skeleton
    and after.origin == before.origin
    and every pose, arrival in before.arrivals { after.arrivals.get(pose) == arrival }
}

// Partway through a spread, the poses that are new make up the edge.
spec fn Search.has_grown_from(self, before: Reached) -> Bool {
  keeps_all(before, @reached) and @has_true_edge() and every pose, arrival in @reached.arrivals {
    before.has(pose) or (arrival.cracks == @depth and @edge.has(pose))
  }
}

spec fn are_apart(a: Reached, b: Reached) -> Bool {
  every pose: Pose { not (a.has(pose) and b.has(pose)) }
}

spec fn are_closing_in(
  skeleton: Skeleton,
  forward: Search,
  from: [Int],
  backward: Search,
  to: [Int],
) -> Bool {
  forward.reached.skeleton == skeleton
    and forward.reached.origin == from
    and forward.has_missed_nothing()
    and backward.reached.skeleton == skeleton
    and backward.reached.origin == to
    and backward.has_missed_nothing()
    and are_apart(forward.reached, backward.reached)
}

proof fn stays_tried(before: Reached, after: Reached) {
  require keeps_all(before, after)
  claim every pose, arrival in before.arrivals {
    if is_tried(before, pose, pose.size, arrival.cracks + 1) {
      is_tried(after, pose, pose.size, arrival.cracks + 1)
    }
  }
}

// A search has reached every pose that's no further from its origin than its depth.
proof fn reaches_all_in_depth(search: Search, pose: [Int], trail: [Int]) {
  require search.has_missed_nothing() and trail.size <= search.depth
  require search.reached.skeleton.unwinds(pose, trail, search.reached.origin)
  claim search.reached.has_within(pose, trail.size)

  if trail.last() is some(joint) {
    spec skeleton = search.reached.skeleton
    reaches_all_in_depth(search, skeleton.after_crack(pose, joint), trail[..trail.size - 1])
    cracking_twice_restores(skeleton, pose, joint)
  }
}

// A way from one search to the other's origin has to cross the gap between their edges.
proof fn crosses_the_gap(
  skeleton: Skeleton,
  forward: Search,
  from: [Int],
  backward: Search,
  to: [Int],
  pose: [Int],
  trail: [Int],
) {
  require are_closing_in(skeleton, forward, from, backward, to)
  require skeleton.unwinds(pose, trail, from) and backward.reached.has(pose)
  claim backward.reached.arrivals[pose].cracks + trail.size > forward.depth + backward.depth

  if trail.size <= forward.depth {
    reaches_all_in_depth(forward, pose, trail)
  } else if backward.reached.arrivals[pose].cracks < backward.depth
      and trail.last() is some(joint) {
    spec next = skeleton.after_crack(pose, joint)
    crosses_the_gap(skeleton, forward, from, backward, to, next, trail[..trail.size - 1])
  }
}

proof fn no_route_yet(
  skeleton: Skeleton,
  forward: Search,
  from: [Int],
  backward: Search,
  to: [Int],
) {
  require are_closing_in(skeleton, forward, from, backward, to)
  claim skeleton.takes_at_least(to, from, forward.depth + backward.depth + 1)

  prove every trail: List<Int> {
    if skeleton.unwinds(to, trail, from) { trail.size > forward.depth + backward.depth }
  } by {
    crosses_the_gap(skeleton, forward, from, backward, to, to, trail)
  }
}
