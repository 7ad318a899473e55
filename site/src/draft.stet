// A stretch that a player is making: a picture, and the cracks that have kinked it up.
import json { Json }
import ./creature { Creature }
import ./game { Game }
import ./levels { Level }
import ./own
import ./puzzle { Puzzle }
import ./round { Move }

pub type Step = posing | kinking
pub Step is Json

// `kinks` is a game that starts at its own picture, so the usual rules hold, but nothing ends it.
pub type Draft {
  pub readonly creature: Creature,
  pub readonly kinks: Game,
  pub readonly last_move: Move? = none,
  pub title: Text = "",
  pub step: Step = :posing,
  pub is_set_aside: Bool = false,
  puzzle: Puzzle? = none,
}
  claim @kinks.puzzle.skeleton == @creature.anatomy.skeleton()
  claim @kinks.puzzle.start == @kinks.puzzle.stretch
  // `puzzle` is what would be saved, and is never out of date.
  claim (@puzzle is not none)
    == own.can_be_made(@kinks.puzzle.skeleton, @kinks.puzzle.stretch, @kinks.pose)
  claim if @puzzle is some(puzzle) {
    puzzle.skeleton == @kinks.puzzle.skeleton
      and puzzle.stretch == @kinks.puzzle.stretch
      and puzzle.start == @kinks.pose
      and puzzle.has_true_par()
      and 1 <= puzzle.par() <= 14
  }

pub fn Draft.new(creature: Creature) -> Draft {
  Draft.resumed(creature, levels.of(creature)[0].puzzle.stretch, [])
    else panic("a set picture breaks a limit")
}

// Returns none if the picture breaks a limit, or a crack wouldn't have been counted.
pub fn Draft.resumed(creature: Creature, picture: [Int], cracks: [Int]) -> Draft? {
  claim if result is some(draft) {
    identical(draft.creature, creature)
      and draft.picture() == picture
      and draft.kinks.cracks == cracks
  }

  unkinked = try Puzzle.unsearched(creature.anatomy.skeleton(), picture, [])
  var kinks = Game(unkinked)
  for joint in cracks {
    if not (0 <= joint < kinks.pose.size) or kinks.crack(joint) != :cracked { return none }
  }

  Draft { creature, kinks, puzzle: puzzle_for(kinks) }
}

fn puzzle_for(kinks: Game) -> Puzzle? {
  own.puzzle_between(kinks.puzzle.skeleton, kinks.puzzle.stretch, kinks.pose)
}

pub fn Draft.picture(self) -> [Int] { @kinks.puzzle.stretch }

pub type Nudge = raise | lower

// Changes one of the picture's bends by 1 and clears the kinks, unless that would pass its limit.
pub fn Draft.nudge(edit self, joint: Int, way: Nudge) {
  require 0 <= joint < @picture().size
  spec before = (old @kinks).puzzle.stretch
  spec wanted = before[joint] + (if way == :raise { 1 } else { -1 })
  claim if wanted.abs() > (old @kinks).puzzle.skeleton.limits[joint] {
    identical(self, old self)
  } else {
    @kinks.cracks.is_empty() and @kinks.pose == @picture() and every other in 0..before.size {
      @picture()[other] == if other == joint { wanted } else { before[other] }
    }
  }

  var picture = copy @kinks.puzzle.stretch
  picture[joint] += if way == :raise { 1 } else { -1 }
  @kinks = Game(Puzzle.unsearched(@kinks.puzzle.skeleton, picture, []) else return)
  @puzzle = none
  @last_move = none
}

pub fn Draft.crack(edit self, joint: Int) {
  require 0 <= joint < @kinks.pose.size
  spec skeleton = (old @kinks).puzzle.skeleton
  spec wanted = skeleton.after_crack((old @kinks).pose, joint)
  claim @kinks.puzzle == (old @kinks).puzzle
  claim @kinks.pose == if skeleton.allows(wanted) { wanted } else { (old @kinks).pose }
  claim every other: Int {
    @marked().has(other)
      == (0 <= other < wanted.size and wanted[other].abs() > skeleton.limits[other])
  }

  outcome = @kinks.crack(joint)
  @last_move = Move { joint, outcome }
  if outcome is :cracked | :taken_back { @puzzle = puzzle_for(@kinks) }
}

pub fn Draft.marked(self) -> List<Int> { @last_move?.marked() else [] }

// Returns none if it's over 14.
pub fn Draft.par(self) -> Int? {
  spec skeleton = @kinks.puzzle.skeleton
  claim if result is some(par) {
    par <= 14 and skeleton.takes_exactly(@kinks.pose, @picture(), par)
  } else {
    skeleton.takes_at_least(@kinks.pose, @picture(), 15)
  }

  if @kinks.pose == @picture() { 0 } else { (try @puzzle).par() }
}

// The stretch that it would be saved as. Returns none if it can't be saved.
pub fn Draft.level(self) -> Level? {
  claim (result is not none)
    == (@par() is some(par) and par >= 1 and own.title_for(@title) is not none)
  claim if result is some(level) {
    level.kind == :own
      and identical(level.creature, @creature)
      and level.title == own.title_for(@title)
      and level.puzzle.skeleton == @kinks.puzzle.skeleton
      and level.puzzle.stretch == @picture()
      and level.puzzle.start == @kinks.pose
      and level.puzzle.has_true_par()
  }

  own.level_for(@creature, try own.title_for(@title), try @puzzle)
}
