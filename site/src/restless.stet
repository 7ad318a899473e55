// Fresh kinks for a creature, for a player who wants more than the set stretches.
import random { Rng }
import ./puzzle { Puzzle }
import ./skeleton { Pose }

// A walk can end close to where it began, so the best of several is taken.
const tries = 3

// Returns a puzzle with the same picture and a random start, whose par is still the fewest cracks.
pub fn retangled(original: Puzzle, edit rng: Rng) -> Puzzle {
  claim result.skeleton == original.skeleton and result.picture == original.picture
  claim result.has_true_par()

  // No deal is too long to be kept.
  claim result.par() <= original.par() + 2

  var best = wander(original, edit rng)
  for _ in 1..tries {
    other = wander(original, edit rng)
    if other.par() > best.par() { best = other }
  }

  best
}

// The puzzle that was dealt with this start and par. Returns none if there could be no such deal.
pub fn redealt(original: Puzzle, start: [Int], par: Int) -> Puzzle? {
  claim (result is not none)
    == (1 <= par <= original.par() + 2
      and original.skeleton.takes_exactly(start, original.picture, par))
  claim if result is some(puzzle) {
    puzzle.skeleton == original.skeleton and puzzle.picture == original.picture
  }

  claim if result is some(puzzle) {
    puzzle.start == start and puzzle.par() == par and puzzle.has_true_par()
  }

  if not original.skeleton.fits(start) or start == original.picture { return none }

  // The search goes no further than a deal does, so that a false par can't keep it busy.
  puzzle = try original.starting_at(start, longest_walk(original))
  if puzzle.par() == par { puzzle } else { none }
}

fn longest_walk(original: Puzzle) -> Size { original.par() + 2 }

// Walks away from the picture within the limits, and never comes to the same pose twice.
fn wander(original: Puzzle, edit rng: Rng) -> Puzzle {
  cracks = longest_walk(original)
  var pose = copy original.picture, visited = Set<Pose>()
  for _ in 0..cracks {
    visited.add(pose)
    choices = List
      .filled_by(pose.size, joint => original.skeleton.cracked(pose, joint))
      .filter(next => original.skeleton.overstrained(next).is_empty() and not visited.has(next))
    pose = rng.choice(choices) else break
  }

  original.starting_at(pose, cracks) else panic("a walk has no route")
}
