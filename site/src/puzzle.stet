// A puzzle is made backward, by kinking up its stretch, so that there's always a way to solve it.
import ./skeleton { Pose, Skeleton }
import ./solver { shortest_route }

// `tangle` lists the cracks that turned the stretch into the start.
pub type Puzzle {
  pub readonly skeleton: Skeleton,
  pub readonly stretch: Pose,
  pub readonly start: Pose,
  pub readonly tangle: List<Int>,
}
  // The pictured stretch is reachable within the limits, in as many cracks as par.
  claim @skeleton.unwinds(@start, @tangle, @stretch)

// It can be done in par, and not in fewer. The functions that make puzzles claim this, and not the
// type, since the prover can't show it of a constant's value, and the set stretches are constants.
pub spec fn Puzzle.has_true_par(self) -> Bool { @skeleton.takes_exactly(@start, @stretch, @par()) }

// Returns none if the stretch or any crack of the tangle would break a limit. There may be a
// shorter way back, so this is no puzzle to play.
pub fn Puzzle.unsearched(skeleton: Skeleton, stretch: [Int], tangle: [Int]) -> Puzzle? {
  claim if result is some(puzzle) {
    puzzle.skeleton == skeleton and puzzle.stretch == stretch and puzzle.tangle == tangle
  }

  claim if tangle.is_empty() { (result is not none) == skeleton.allows(stretch) }

  if not skeleton.fits(stretch) { return none }

  var start: Pose = stretch
  for done, joint in tangle {
    // Each crack is its own undo, so the ones that are done lead back to the stretch.
    invariant skeleton.unwinds(start, tangle[..done], stretch)

    if not (0 <= joint < start.size) { return none }
    next = skeleton.cracked(start, joint)
    if not skeleton.overstrained(next).is_empty() { return none }
    start = next
  }

  Puzzle { skeleton: copy skeleton, stretch, start, tangle }
}

// The same, but it's also none if there's a shorter way back.
pub fn Puzzle.tangled(skeleton: Skeleton, stretch: [Int], tangle: [Int]) -> Puzzle? {
  claim if result is some(puzzle) { puzzle.has_true_par() }
  claim if result is some(puzzle) {
    puzzle.skeleton == skeleton and puzzle.stretch == stretch and puzzle.tangle == tangle
  }

  puzzle = try Puzzle.unsearched(skeleton, stretch, tangle)
  if not tangle.is_empty()
      and shortest_route(skeleton, stretch, puzzle.start, tangle.size - 1) is not none {
    return none
  }

  puzzle
}

// The same stretch from another start. Returns none if that's more than `max_cracks` away.
pub fn Puzzle.starting_at(self, start: [Int], max_cracks: Size) -> Puzzle? {
  proved require @skeleton.allows(start)
  claim (result is none) == @skeleton.takes_at_least(start, @stretch, max_cracks + 1)
  claim if result is some(puzzle) { puzzle.has_true_par() }
  claim if result is some(puzzle) {
    puzzle.skeleton == @skeleton and puzzle.stretch == @stretch and puzzle.start == start
  }

  tangle = try shortest_route(@skeleton, @stretch, start, max_cracks)
  Puzzle { skeleton: @skeleton, stretch: @stretch, start, tangle }
}

pub fn Puzzle.par(self) -> Size { @tangle.size }
