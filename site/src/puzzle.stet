// A puzzle is made backward, by kinking up its stretch, so that there's always a way to solve it.
import ./skeleton { Pose, Skeleton }

// `tangle` lists the cracks that turned the stretch into the start.
pub type Puzzle {
  pub readonly skeleton: Skeleton,
  pub readonly stretch: Pose,
  pub readonly start: Pose,
  pub readonly tangle: List<Int>,
}
  // The pictured stretch is reachable within the limits, in as many cracks as par.
  claim @skeleton.unwinds(@start, @tangle, @stretch)

// Returns none if the stretch or any crack of the tangle would break a limit.
pub fn Puzzle.tangled(skeleton: Skeleton, stretch: [Int], tangle: [Int]) -> Puzzle? {
  claim if result is some(puzzle) {
    puzzle.skeleton == skeleton and puzzle.stretch == stretch and puzzle.tangle == tangle
  }

  if stretch.size != skeleton.size() or not skeleton.overstrained(stretch).is_empty() {
    return none
  }

  var start: Pose = stretch
  for done, joint in tangle {
    // Each crack is its own undo, so the ones that are done lead back to the stretch.
    invariant skeleton.unwinds(start, tangle[..done], stretch)

    if not (0 <= joint < start.size) { return none }
    next = skeleton.cracked(start, joint)
    if not skeleton.overstrained(next).is_empty() { return none }
    start = next
  }

  Puzzle { skeleton, stretch, start, tangle }
}

pub fn Puzzle.par(self) -> Size { @tangle.size }
