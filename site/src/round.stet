// A game with all that the player has been told about it, from its start until the picture ends it.
import ./game { Game, Outcome }
import ./hint { Hint }
import ./puzzle { Puzzle }
import ./score { Stars }

// What the player last did, which the page answers until they do something else.
pub data Move { joint: Int, outcome: Outcome }

// The joints that it would have taken beyond their limits.
pub fn Move.marked(self) -> List<Int> {
  if @outcome is :refused(joints) { joints } else { [] }
}

pub type Round {
  pub readonly game: Game,
  pub readonly last_move: Move? = none,
  pub readonly tip: Hint? = none,
  pub readonly was_hinted: Bool = false,
}
  // A hint that's showing is right for the pose that's showing, and has been noted.
  claim if @tip is some(tip) { tip.is_sound(@game, 14) and @was_hinted }
  // Its counted cracks are all that's needed to come back to it, until it's finished.
  claim @game.pose == pose_after(@game.puzzle, @game.cracks)
  claim @game.is_solved() or can_be_left(@game.puzzle, @game.cracks)
  // Nothing but a new round forgets a hint.
  claim every method { @was_hinted or not old @was_hinted }
  // Reaching the picture ends the round, so nothing changes its stars afterward.
  claim every method {
    if (old @game).is_solved() { identical(self, old self) }
  }

spec fn pose_after(puzzle: Puzzle, cracks: [Int]) -> [Int] {
  claim result.size == puzzle.start.size

  joint = cracks.last() else return puzzle.start
  before = pose_after(puzzle, cracks[..cracks.size - 1])
  if 0 <= joint < before.size { puzzle.skeleton.after_crack(before, joint) } else { before }
}

// Whether a round can be left unfinished with these cracks counted. No pose on the way is the
// picture or beyond a limit, and no crack is of a straight joint, or of the one just before it.
spec fn can_be_left(puzzle: Puzzle, cracks: [Int]) -> Bool {
  pose = pose_after(puzzle, cracks)
  if pose == puzzle.picture or not puzzle.skeleton.allows(pose) { return false }
  joint = cracks.last() else return true
  earlier = cracks[..cracks.size - 1]
  0 <= joint < pose.size
    and pose_after(puzzle, earlier)[joint] != 0
    and earlier.last() != joint
    and can_be_left(puzzle, earlier)
}

proof fn could_be_left_sooner(puzzle: Puzzle, cracks: [Int], count: Int) {
  require 0 <= count <= cracks.size
  claim if can_be_left(puzzle, cracks) { can_be_left(puzzle, cracks[..count]) }

  if count < cracks.size {
    could_be_left_sooner(puzzle, cracks[..cracks.size - 1], count)
  }
}

pub fn Round.new(puzzle: Puzzle) -> Round {
  claim result.game.puzzle == puzzle and result.game.cracks.is_empty() and not result.was_hinted
  claim result.marked().is_empty()

  Round { game: Game(puzzle) }
}

// Returns none unless a round could have been left unfinished with just these cracks counted.
pub fn Round.resumed(puzzle: Puzzle, cracks: [Int], was_hinted: Bool) -> Round? {
  claim (result is not none) == can_be_left(puzzle, cracks)
  claim if result is some(round) {
    round.game.puzzle == puzzle and round.game.cracks == cracks and round.was_hinted == was_hinted
  }

  claim if result is some(round) { not round.game.is_solved() }

  var game = Game(puzzle)
  for done, joint in cracks {
    invariant game.puzzle == puzzle and game.cracks == cracks[..done]
    invariant game.pose == pose_after(puzzle, cracks[..done])

    proof could_be_left_sooner(puzzle, cracks, done + 1)
    if game.is_solved() or not (0 <= joint < game.pose.size) { return none }
    if game.crack(joint) != :cracked { return none }
  }

  if game.is_solved() { return none }
  Round { game, was_hinted }
}

pub fn Round.is_under_way(self) -> Bool {
  not @game.is_solved() and (@was_hinted or not @game.cracks.is_empty())
}

// Returns none if the round is over.
pub fn Round.crack(edit self, joint: Int) -> Outcome? {
  require 0 <= joint < @game.pose.size
  spec skeleton = (old @game).puzzle.skeleton
  spec wanted = skeleton.after_crack((old @game).pose, joint)
  claim (result is none) == (old @game).is_solved()
  claim @was_hinted == old @was_hinted and @game.puzzle == (old @game).puzzle
  claim if result is not none {
    @game.pose == if skeleton.allows(wanted) { wanted } else { (old @game).pose }
  }

  // The count, which the stars come from, changes only by this crack.
  claim if result is not none {
    if @game.pose == (old @game).pose {
      @game.cracks == (old @game).cracks
    } else if (old @game).cracks.last() == joint {
      @game.cracks + [joint] == (old @game).cracks
    } else {
      @game.cracks == (old @game).cracks + [joint]
    }
  }

  // Just the joints that the crack would take beyond their limits are marked.
  claim if result is not none {
    every other: Int {
      @marked().has(other)
        == (0 <= other < wanted.size and wanted[other].abs() > skeleton.limits[other])
    }
  }

  if @game.is_solved() { return none }
  outcome = @game.crack(joint)
  @last_move = Move { joint, outcome }
  if outcome is :cracked | :taken_back { @tip = none }
  outcome
}

pub fn Round.ask_for_hint(edit self) {
  claim @game == old @game
  claim @game.is_solved() or @tip is not none

  if @game.is_solved() { return }
  @tip = Hint.for_game(@game)
  @was_hinted = true
  @last_move = none
}

pub fn Round.marked(self) -> List<Int> { @last_move?.marked() else [] }

pub fn Round.stars(self) -> Stars {
  spec over_par = @game.cracks.size - @game.puzzle.par()
  claim (result == 0) == not @game.is_solved()
  claim (result == 3) == (@game.is_solved() and over_par <= 0 and not @was_hinted)
  claim (result == 1) == (@game.is_solved() and over_par > 4)

  if not @game.is_solved() { return 0 }
  score.stars(@game.cracks.size, @game.puzzle.par(), @was_hinted)
}
