// Fresh kinks for a creature, for a player who wants more than the set stretches.
import random { Rng }
import ./puzzle { Puzzle }
import ./skeleton { Pose }
import ./solver { shortest_route }

// A walk can end close to where it began, so the best of several is taken.
const tries = 3

// Returns a puzzle with the same stretch and a random start, whose par is still the fewest cracks.
pub fn retangled(original: Puzzle, edit rng: Rng) -> Puzzle {
  cracks = original.par() + 2
  var tangle = List<Int>()
  for _ in 0..tries {
    start = wander(original, cracks, edit rng)
    route = shortest_route(original.skeleton, original.stretch, start, cracks)
      else panic("a walk has no route")
    if route.size > tangle.size { tangle = route }
  }

  Puzzle.tangled(original.skeleton, original.stretch, tangle) else panic("a route breaks a limit")
}

// Walks away from the stretch within the limits, and never comes to the same pose twice.
fn wander(original: Puzzle, cracks: Int, edit rng: Rng) -> Pose {
  var pose = copy original.stretch, visited = Set<Pose>()
  for _ in 0..cracks {
    visited.add(pose)
    choices = List
      .filled_by(pose.size, joint => original.skeleton.cracked(pose, joint))
      .filter(next => original.skeleton.overstrained(next).is_empty() and not visited.has(next))
    pose = rng.choice(choices) else break
  }

  pose
}
