// A deal is what the page calls random kinks: a set stretch's picture, from a random start.
import random { Rng }
import ./creature { Creature }
import ./puzzle { Puzzle }
import ./series
import ./skeleton { Pose }
import ./stretch { Stretch }

pub fn deal_for(creature: Creature, edit rng: Rng) -> Stretch {
  claim result.puzzle.has_true_par() and result.id() is none

  choices = series.of(creature)
  original = choices[rng.below(choices.size)]
  stretch_for(original, dealt(original.puzzle, edit rng))
}

pub fn stretch_for(original: Stretch, puzzle: Puzzle) -> Stretch {
  Stretch {
    ..original,
    kind: :deal(original.id() else panic("a deal is made from a set stretch")),
    advice: "{original.creature.name} tossed and turned all night. These kinks are random, and just for fun.",
    puzzle,
  }
}

// A walk can end close to where it began, so the best of several is taken.
const tries = 3

// Returns a puzzle with the same picture and a random start, whose par is still the fewest cracks.
fn dealt(original: Puzzle, edit rng: Rng) -> Puzzle {
  claim result.skeleton == original.skeleton and result.picture == original.picture
  claim result.has_true_par()

  // No deal is too long to be read back from a save.
  claim result.par() <= original.par() + 2

  var best = wander(original, edit rng)
  for _ in 1..tries {
    other = wander(original, edit rng)
    if other.par() > best.par() { best = other }
  }

  best
}

// The puzzle that was dealt with this start and par. Returns none if there could be no such deal.
pub fn redealt(original: Puzzle, start: [Int], par: Int) -> Puzzle? {
  claim (result is not none)
    == (1 <= par <= original.par() + 2
      and original.skeleton.takes_exactly(start, original.picture, par))
  claim if result is some(puzzle) {
    puzzle.skeleton == original.skeleton and puzzle.picture == original.picture
  }

  claim if result is some(puzzle) {
    puzzle.start == start and puzzle.par() == par and puzzle.has_true_par()
  }

  if not original.skeleton.fits(start) or start == original.picture { return none }

  // The search goes no further than a deal does, so that a false par can't keep it busy.
  puzzle = try original.starting_at(start, longest_walk(original))
  if puzzle.par() == par { puzzle } else { none }
}

fn longest_walk(original: Puzzle) -> Size { original.par() + 2 }

// Walks away from the picture within the limits, and never comes to the same pose twice.
fn wander(original: Puzzle, edit rng: Rng) -> Puzzle {
  cracks = longest_walk(original)
  var pose = copy original.picture, visited = Set<Pose>()
  for _ in 0..cracks {
    visited.add(pose)
    choices = List
      .filled_by(pose.size, joint => original.skeleton.cracked(pose, joint))
      .filter(next => original.skeleton.fits(next) and not visited.has(next))
    pose = rng.choice(choices) else break
  }

  original.starting_at(pose, cracks) else panic("a walk has no route")
}
