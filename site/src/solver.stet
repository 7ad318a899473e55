// Finds the fewest cracks between two poses. A crack is its own inverse, so the search can spread
// from both ends at once and meet in the middle.
import ./reached { Arrival, Reached }
import ./skeleton { Pose, Skeleton, cracking_twice_restores, trails_join, trails_reverse }

part proofs/solver

// `edge` has the poses that took `depth` cracks to reach.
type Search { reached: Reached, edge: List<Pose>, depth: Int }

fn Search.new(skeleton: Skeleton, origin: [Int]) -> Search {
  proved require skeleton.allows(origin)

  Search { reached: Reached(skeleton, origin), edge: [origin], depth: 0 }
}

// Goes one crack further, and returns the first pose that the other search has reached too.
fn Search.spread(edit self, other: Reached) -> Pose? {
  proved require @has_missed_nothing() and are_apart(@reached, other)
  claim @depth == old @depth + 1 and keeps_all(old @reached, @reached)
  claim if result is some(pose) {
    @reached.has_within(pose, @depth) and other.has(pose)
  } else {
    @has_missed_nothing() and are_apart(@reached, other)
  }

  @depth += 1
  edge = replace(edit @edge, [])
  for done, pose in edge {
    invariant @has_grown_from(old @reached) and are_apart(@reached, other)
    invariant every known in edge[..done] { is_tried(@reached, known, known.size, @depth) }

    for joint in 0..pose.size {
      invariant @has_grown_from(old @reached) and are_apart(@reached, other)
      invariant every known in edge[..done] { is_tried(@reached, known, known.size, @depth) }
      invariant is_tried(@reached, pose, joint, @depth)

      next = @reached.try_crack(pose, Arrival { cracks: @depth, joint }) else continue
      if other.has(next) { return next }
      @edge.push(next)
    }
  }

  proof stays_tried(old @reached, @reached)
  none
}

// Returns none if there's no route within the limits that takes `max_cracks` or fewer.
pub fn shortest_route(skeleton: Skeleton, from: [Int], to: [Int], max_cracks: Size) -> List<Int>? {
  proved require skeleton.allows(from) and skeleton.allows(to)
  claim if result is some(route) {
    skeleton.is_shortest(to, route, from) and route.size <= max_cracks
  } else {
    skeleton.takes_at_least(to, from, max_cracks + 1)
  }

  claim terminates

  if from == to { return some([]) }

  var forward = Search(skeleton, from), backward = Search(skeleton, to)
  for cracks in 0..max_cracks {
    invariant are_closing_in(skeleton, forward, from, backward, to)
    invariant forward.depth + backward.depth == cracks

    proof no_route_yet(skeleton, forward, from, backward, to)
    meeting = if forward.edge.size <= backward.edge.size {
      forward.spread(backward.reached)
    } else {
      backward.spread(forward.reached)
    }

    if meeting is some(pose) {
      (to_start, to_end) = (forward.reached.route_back(pose), backward.reached.route_back(pose))
      proof trails_reverse(skeleton, from, to_start, pose)
      proof trails_join(skeleton, to, to_end, pose, to_start.reversed(), from)
      return to_start.reversed() + to_end
    }
  }

  proof no_route_yet(skeleton, forward, from, backward, to)
  none
}
