// A stretch that a player is making: its limits, its picture, and the cracks that have kinked it
// up.
import json { Json }
import ./creature { Creature }
import ./game { Game, Outcome }
import ./own
import ./puzzle { Puzzle }
import ./round { Move }
import ./series
import ./skeleton { Skeleton }
import ./stiff
import ./stretch { Stretch }

pub type Step = posing | kinking
pub Step is Json

// `kinks` is a game that starts at its own picture, so the usual rules hold, but nothing ends it.
// It has the creature's usual limits, since a joint may be stiffened after the kinks have bent it
// further. So it's private, and the limits that count now are in `skeleton`.
pub type Draft {
  pub readonly creature: Creature,
  pub readonly skeleton: Skeleton,
  kinks: Game,
  pub readonly last_move: Move? = none,
  pub title: Text = "",
  pub step: Step = :posing,
  pub is_set_aside: Bool = false,
  puzzle: Puzzle? = none,
}
  claim @kinks.puzzle.skeleton == @creature.anatomy.skeleton()
  claim @kinks.puzzle.start == @kinks.puzzle.picture
  claim stiff.suits(@creature.anatomy, @skeleton)
  // A crack that the draft's limits allow is never refused by the game's.
  claim @kinks.puzzle.skeleton.bones == @skeleton.bones
  claim @kinks.puzzle.skeleton.limits == @creature.anatomy.limits()
  // No joint is beyond its limit, in the picture or in the start.
  claim @skeleton.allows(@kinks.puzzle.picture) and @skeleton.allows(@kinks.pose)
  // `puzzle` is what would be saved, and is never out of date.
  claim (@puzzle is not none) == own.can_be_made(@skeleton, @kinks.puzzle.picture, @kinks.pose)
  claim if @puzzle is some(puzzle) {
    puzzle.skeleton == @skeleton
      and puzzle.picture == @kinks.puzzle.picture
      and puzzle.start == @kinks.pose
      and puzzle.has_true_par()
      and 1 <= puzzle.par() <= 14
  }

pub fn Draft.new(creature: Creature) -> Draft {
  claim result.skeleton == creature.anatomy.skeleton()

  Draft.resumed(creature, first_picture(creature), []) else panic("a set picture breaks a limit")
}

fn first_picture(creature: Creature) -> List<Int> { series.of(creature)[0].puzzle.picture }

// Returns none if no maker could have set the limits, the picture or the start breaks one, or a
// crack wouldn't have been counted.
pub fn Draft.resumed(
  creature: Creature,
  picture: [Int],
  cracks: [Int],
  limits: List<Int>? = none,
) -> Draft? {
  claim if result is some(draft) {
    identical(draft.creature, creature)
      and draft.title == ""
      and draft.skeleton.limits == (limits else creature.anatomy.limits())
      and draft.picture() == picture
      and draft.kinks.cracks == cracks
  }

  unkinked = try Puzzle.unsearched(creature.anatomy.skeleton(), picture, [])
  var kinks = Game(unkinked)
  for joint in cracks {
    if not (0 <= joint < kinks.pose.size) or kinks.crack(joint) != :cracked { return none }
  }

  skeleton = try stiff.skeleton_for(creature.anatomy, limits)
  if not skeleton.fits(picture) or not skeleton.fits(kinks.pose) { return none }
  Draft { creature, skeleton, kinks, puzzle: puzzle_for(skeleton, kinks) }
}

fn puzzle_for(skeleton: Skeleton, kinks: Game) -> Puzzle? {
  own.puzzle_between(skeleton, kinks.puzzle.picture, kinks.pose)
}

pub fn Draft.picture(self) -> [Int] { @kinks.puzzle.picture }

// Where the kinks have left the creature.
pub fn Draft.start(self) -> [Int] { @kinks.pose }

pub fn Draft.cracks(self) -> [Int] { @kinks.cracks }

pub fn Draft.in_place(self) -> Int { @kinks.in_place() }

// Whether a new draft in its place would lose anything.
pub fn Draft.has_work(self) -> Bool {
  claim if Draft(@creature) returns fresh {
    result
      == not (@picture() == fresh.picture()
        and @skeleton.limits == fresh.skeleton.limits
        and @kinks.cracks == fresh.kinks.cracks
        and @title == fresh.title)
  }

  @picture() != first_picture(@creature)
    or @skeleton.limits != @creature.anatomy.limits()
    or not @kinks.cracks.is_empty()
    or @title != ""
}

pub type Nudge = raise | lower

// Changes one of the picture's bends by 1 and clears the kinks, unless that would pass its limit.
pub fn Draft.nudge(edit self, joint: Int, way: Nudge) {
  require 0 <= joint < @picture().size
  spec before = (old @kinks).puzzle.picture
  spec wanted = before[joint] + (if way == :raise { 1 } else { -1 })
  claim @skeleton == old @skeleton
  claim if wanted.abs() > @skeleton.limits[joint] {
    identical(self, old self)
  } else {
    @kinks.cracks.is_empty() and @kinks.pose == @picture() and every other in 0..before.size {
      @picture()[other] == if other == joint { wanted } else { before[other] }
    }
  }

  var picture = copy @kinks.puzzle.picture
  picture[joint] += if way == :raise { 1 } else { -1 }
  if not @skeleton.fits(picture) { return }
  @kinks = Game(
    Puzzle.unsearched(@kinks.puzzle.skeleton, picture, [])
      else panic("a limit is above the usual one")
  )
  @puzzle = none
  @last_move = none
}

pub type LimitChange = stiffen | loosen

// What keeps a limit from changing: it's at 1, at the size of the joint's bend in the picture or in
// the start, or at the usual limit.
pub type Obstacle = lowest | picture | start | usual

pub fn Draft.obstacle(self, joint: Int, change: LimitChange) -> Obstacle? {
  require 0 <= joint < @picture().size

  limit = @skeleton.limits[joint]
  match change {
    :stiffen if limit <= 1 => :lowest
    :stiffen if limit == @picture()[joint].abs() => :picture
    :stiffen if limit == @kinks.pose[joint].abs() => :start
    :loosen if limit == @creature.anatomy.joints[joint].limit => :usual
    else => none
  }
}

// Changes one limit by 1 and keeps the kinks, or else returns what's in the way.
pub fn Draft.change_limit(edit self, joint: Int, change: LimitChange) -> Obstacle? {
  require 0 <= joint < @picture().size
  spec before = (old @skeleton).limits
  spec wanted = before[joint] + (if change == :loosen { 1 } else { -1 })
  claim @kinks == old @kinks and identical(@creature, old @creature)
  claim (result is none)
    == (1 <= wanted <= @creature.anatomy.joints[joint].limit
      and wanted >= @picture()[joint].abs()
      and wanted >= @kinks.pose[joint].abs())
  claim if result is none {
    every other in 0..before.size {
      @skeleton.limits[other] == if other == joint { wanted } else { before[other] }
    }
  } else {
    identical(self, old self)
  }

  if @obstacle(joint, change) is some(obstacle) { return obstacle }
  @skeleton.limits[joint] += if change == :loosen { 1 } else { -1 }
  @puzzle = puzzle_for(@skeleton, @kinks)
  @last_move = none
  none
}

// Whether a limit has shut off the way that the kinks were made, so that there may be none back.
pub fn Draft.is_shut_off(self) -> Bool {
  Puzzle.unsearched(@skeleton, @picture(), @kinks.cracks) is none
}

pub fn Draft.crack(edit self, joint: Int) {
  require 0 <= joint < @kinks.pose.size
  spec skeleton = old @skeleton
  spec wanted = skeleton.after_crack((old @kinks).pose, joint)
  claim @kinks.puzzle == (old @kinks).puzzle and @skeleton == skeleton
  claim @kinks.pose == if skeleton.allows(wanted) { wanted } else { (old @kinks).pose }
  claim every other: Int {
    @marked().has(other)
      == (0 <= other < wanted.size and wanted[other].abs() > skeleton.limits[other])
  }

  next = @skeleton.cracked(@kinks.pose, joint)
  outcome: Outcome = if @skeleton.fits(next) {
    @kinks.crack(joint)
  } else {
    :refused(@skeleton.overstrained(next))
  }

  @last_move = Move { joint, outcome }
  if outcome is :cracked | :taken_back { @puzzle = puzzle_for(@skeleton, @kinks) }
}

pub fn Draft.marked(self) -> List<Int> { @last_move?.marked() else [] }

// Returns none if it's over 14, or there's no way back within the limits.
pub fn Draft.par(self) -> Int? {
  claim if result is some(par) {
    par <= 14 and @skeleton.takes_exactly(@kinks.pose, @picture(), par)
  } else {
    @skeleton.takes_at_least(@kinks.pose, @picture(), 15)
  }

  if @kinks.pose == @picture() { 0 } else { (try @puzzle).par() }
}

// The stretch that it would be saved as. Returns none if it can't be saved.
pub fn Draft.stretch(self) -> Stretch? {
  claim (result is not none)
    == (@par() is some(par) and par >= 1 and own.title_for(@title) is not none)
  claim if result is some(stretch) {
    stretch.kind == :own
      and identical(stretch.creature, @creature)
      and stretch.title == own.title_for(@title)
      and stretch.puzzle.skeleton == @skeleton
      and stretch.puzzle.picture == @picture()
      and stretch.puzzle.start == @kinks.pose
      and stretch.puzzle.has_true_par()
  }

  own.stretch_for(@creature, try own.title_for(@title), try @puzzle)
}
