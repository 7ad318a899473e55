// A puzzle is made backward, by kinking up its picture, so that there's always a way to solve it.
import ./skeleton { Pose, Skeleton }
import ./solver { shortest_route }

// `tangle` lists the cracks that turned the picture into the start.
pub type Puzzle {
  pub readonly skeleton: Skeleton,
  pub readonly picture: Pose,
  pub readonly start: Pose,
  pub readonly tangle: List<Int>,
}
  // The picture is reachable within the limits, in as many cracks as par.
  claim @skeleton.unwinds(@start, @tangle, @picture)

// It can be done in par, and not in fewer. The functions that make puzzles claim this, and not the
// type, since the prover can't show it of a constant's value, and the set stretches are constants.
pub spec fn Puzzle.has_true_par(self) -> Bool { @skeleton.takes_exactly(@start, @picture, @par()) }

// Returns none if the picture or any crack of the tangle would break a limit. There may be a
// shorter way back, so this is no puzzle to play.
pub fn Puzzle.unsearched(skeleton: Skeleton, picture: [Int], tangle: [Int]) -> Puzzle? {
  claim if result is some(puzzle) {
    puzzle.skeleton == skeleton and puzzle.picture == picture and puzzle.tangle == tangle
  }

  claim if tangle.is_empty() { (result is not none) == skeleton.allows(picture) }

  if not skeleton.fits(picture) { return none }

  var start: Pose = picture
  for done, joint in tangle {
    // Each crack is its own undo, so the ones that are done lead back to the picture.
    invariant skeleton.unwinds(start, tangle[..done], picture)

    if not (0 <= joint < start.size) { return none }
    next = skeleton.cracked(start, joint)
    if not skeleton.fits(next) { return none }
    start = next
  }

  Puzzle { skeleton: copy skeleton, picture, start, tangle }
}

// The same, but it's also none if there's a shorter way back.
pub fn Puzzle.tangled(skeleton: Skeleton, picture: [Int], tangle: [Int]) -> Puzzle? {
  claim if result is some(puzzle) { puzzle.has_true_par() }
  claim if result is some(puzzle) {
    puzzle.skeleton == skeleton and puzzle.picture == picture and puzzle.tangle == tangle
  }

  puzzle = try Puzzle.unsearched(skeleton, picture, tangle)
  if not tangle.is_empty()
      and shortest_route(skeleton, picture, puzzle.start, tangle.size - 1) is not none {
    return none
  }

  puzzle
}

// The same picture from another start. Returns none if that's more than `max_cracks` away.
pub fn Puzzle.starting_at(self, start: [Int], max_cracks: Size) -> Puzzle? {
  proved require @skeleton.allows(start)
  claim (result is none) == @skeleton.takes_at_least(start, @picture, max_cracks + 1)
  claim if result is some(puzzle) { puzzle.has_true_par() }
  claim if result is some(puzzle) {
    puzzle.skeleton == @skeleton and puzzle.picture == @picture and puzzle.start == start
  }

  tangle = try shortest_route(@skeleton, @picture, start, max_cracks)
  Puzzle { skeleton: @skeleton, picture: @picture, start, tangle }
}

pub fn Puzzle.par(self) -> Size { @tangle.size }
