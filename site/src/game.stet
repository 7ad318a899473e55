// One attempt at a puzzle. The page changes a pose only through this file.
import ./puzzle { Puzzle }
import ./skeleton { Pose, Skeleton, cracking_twice_restores, trails_join, trails_reverse }

// A straight joint has no bend to flip or pass on, so cracking it does nothing.
pub type Outcome = cracked | taken_back | straight | refused(joints: List<Int>)

pub type Game {
  pub readonly puzzle: Puzzle,
  pub readonly pose: Pose,
  pub readonly cracks: List<Int>,
}
  // No joint is ever beyond its limit.
  claim @puzzle.skeleton.allows(@pose)
  // The cracks that are counted are all that lie between the start and this pose.
  claim @puzzle.skeleton.unwinds(@pose, @cracks, @puzzle.start)
  claim is_fairly_counted(@puzzle.skeleton, @pose, @cracks)

// Whether each of the cracks that led to this pose moved the creature, and none just undid the one
// before it.
spec fn is_fairly_counted(skeleton: Skeleton, pose: [Int], cracks: [Int]) -> Bool {
  joint = cracks.last() else return true
  earlier = cracks[..cracks.size - 1]
  0 <= joint < pose.size
    and pose[joint] != 0
    and earlier.last() != joint
    and is_fairly_counted(skeleton, skeleton.after_crack(pose, joint), earlier)
}

pub fn Game.new(puzzle: Puzzle) -> Game {
  claim result.puzzle == puzzle and result.pose == puzzle.start and result.cracks.is_empty()

  Game { puzzle, pose: puzzle.start, cracks: [] }
}

pub fn Game.is_solved(self) -> Bool {
  claim result == every joint in 0..@pose.size { @pose[joint] == @puzzle.picture[joint] }

  @pose == @puzzle.picture
}

// How many joints have the bend that the picture asks for.
pub fn Game.in_place(self) -> Int {
  claim result == range_list(0, @pose.size).count(joint => @pose[joint] == @puzzle.picture[joint])
  claim (result == @pose.size) == @is_solved()

  var count = 0
  for joint, bend in @pose {
    if bend == @puzzle.picture[joint] { count += 1 }
  }

  count
}

// Cracking the joint that was cracked last takes that crack back, and so lowers the count.
pub fn Game.crack(edit self, joint: Int) -> Outcome {
  require 0 <= joint < @pose.size
  spec limits = (old @puzzle).skeleton.limits
  spec wanted = (old @puzzle).skeleton.after_crack(old @pose, joint)
  claim @puzzle == old @puzzle
  claim (result is :refused(_)) == not @puzzle.skeleton.allows(wanted)
  claim if result is :refused(_) { identical(self, old self) } else { @pose == wanted }
  claim if result is :refused(marked) {
    every other: Int {
      marked.has(other) == (0 <= other < wanted.size and wanted[other].abs() > limits[other])
    }
  }

  claim (result is :straight) == ((old @pose)[joint] == 0)

  // A crack of the joint that was counted last is never refused, and no other lowers the count.
  claim (result is :taken_back) == ((old @cracks).last() == joint)
  claim match result {
    :cracked => @cracks == old @cracks + [joint]
    :taken_back => @cracks + [joint] == old @cracks
    :straight | :refused(_) => @cracks == old @cracks and @pose == old @pose
  }

  if @pose[joint] == 0 { return :straight }
  next = @puzzle.skeleton.cracked(@pose, joint)
  if not @puzzle.skeleton.fits(next) { return :refused(@puzzle.skeleton.overstrained(next)) }

  if @cracks.last() == joint {
    @pose = next
    _ = @cracks.pop()
    return :taken_back
  }

  @pose = next
  @cracks.push(joint)
  :cracked
}

fn after_cracking(take game: Game, joint: Int) -> (Game, Outcome) {
  require 0 <= joint < game.pose.size

  outcome = game.crack(joint)
  (game, outcome)
}

// The second crack is never refused, and it restores the exact pose and the count.
pub proof fn a_second_crack_restores_the_pose(game: Game, joint: Int) {
  require 0 <= joint < game.pose.size

  spec first = after_cracking(game, joint)
  spec second = after_cracking(first.0, joint)
  claim if first.1 is not :refused(_) { second.1 is not :refused(_) and second.0.pose == game.pose }
  claim second.0.cracks == game.cracks

  cracking_twice_restores(game.puzzle.skeleton, game.pose, joint)
}

// Whatever a player does, the picture can still be reached without breaking a limit.
pub proof fn nobody_is_ever_stuck(game: Game) {
  spec puzzle = game.puzzle
  claim puzzle.skeleton.unwinds(game.pose, puzzle.tangle + game.cracks, puzzle.picture)

  trails_join(puzzle.skeleton, game.pose, game.cracks, puzzle.start, puzzle.tangle, puzzle.picture)
}

// Nobody finishes under par, however they use cracks that are taken back.
pub proof fn nobody_beats_par(game: Game) {
  require game.puzzle.has_true_par() and game.is_solved()
  claim game.cracks.size >= game.puzzle.par()

  trails_reverse(game.puzzle.skeleton, game.pose, game.cracks, game.puzzle.start)
}
