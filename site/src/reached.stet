// The poses that a search has come to, each with a way back to where it began.
import ./skeleton { Pose, Skeleton, cracking_twice_restores }

// How a search first came to a pose: after so many cracks, of which the last was of this joint.
pub data Arrival { cracks: Int, joint: Int }

pub type Reached {
  pub readonly skeleton: Skeleton,
  pub readonly origin: Pose,
  pub readonly arrivals: Map<Pose, Arrival>,
}
  claim @arrivals.get(@origin) is some(arrival) and arrival.cracks == 0
  claim every pose, arrival in @arrivals { @skeleton.allows(pose) and arrival.cracks >= 0 }
  // Cracking an arrival's joint again leads to a pose that's one crack nearer the origin.
  claim every pose, arrival in @arrivals {
    if arrival.cracks == 0 {
      pose == @origin
    } else {
      0 <= arrival.joint < pose.size
        and @skeleton.allows(@skeleton.after_crack(pose, arrival.joint))
        and @arrivals.get(@skeleton.after_crack(pose, arrival.joint)) is some(before)
        and before.cracks == arrival.cracks - 1
    }
  }

pub fn Reached.new(skeleton: Skeleton, origin: [Int]) -> Reached {
  proved require skeleton.allows(origin)

  var arrivals = Map<Pose, Arrival>()
  arrivals[origin] = Arrival { cracks: 0, joint: 0 }
  Reached { skeleton, origin, arrivals }
}

pub fn Reached.has(self, pose: [Int]) -> Bool { @arrivals.has(pose) }

pub spec fn Reached.has_within(self, pose: [Int], cracks: Int) -> Bool {
  @arrivals.get(pose) is some(arrival) and arrival.cracks <= cracks
}

// Adds the pose that a crack leads to and returns it, unless it's refused or has been reached.
pub fn Reached.try_crack(edit self, pose: [Int], arrival: Arrival) -> Pose? {
  proved require 0 <= arrival.joint < pose.size
  proved require @arrivals.get(pose) is some(before) and before.cracks == arrival.cracks - 1
  spec wanted = (old @skeleton).after_crack(pose, arrival.joint)
  claim @skeleton == old @skeleton and @origin == old @origin
  claim if result is some(next) {
    next == wanted
      and not (old self).has(next)
      and @arrivals.get(next) == arrival
      and every other: Pose {
        other == next or @arrivals.get(other) == (old @arrivals).get(other)
      }
  } else {
    identical(self, old self) and (not @skeleton.allows(wanted) or @has(wanted))
  }

  next = @skeleton.cracked(pose, arrival.joint)
  if not @skeleton.fits(next) or @has(next) { return none }
  proof cracking_twice_restores(@skeleton, pose, arrival.joint)
  @arrivals[next] = arrival
  next
}

// The cracks that lead from a pose back to the origin.
pub fn Reached.route_back(self, from: [Int]) -> List<Int> {
  proved require @has(from)
  claim @skeleton.unwinds(@origin, result, from) and result.size == @arrivals[from].cracks

  var route = List<Int>(), pose: Pose = from
  while @arrivals.get(pose) is some(arrival) and arrival.cracks > 0 {
    invariant @has(pose) and @skeleton.unwinds(pose, route, from)
    invariant route.size + @arrivals[pose].cracks == @arrivals[from].cracks
    decreases @arrivals[pose].cracks

    proof cracking_twice_restores(@skeleton, pose, arrival.joint)
    route.push(arrival.joint)
    pose = @skeleton.cracked(pose, arrival.joint)
  }

  route
}
