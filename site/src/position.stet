// What the stage shows of a round or a draft, so that nothing on it has to ask which it is.
import ./creature { Creature }
import ./draft { Draft }
import ./game { Game }
import ./round { Move, Round }
import ./skeleton { Pose, Skeleton }
import ./stretch { Stretch }

pub type Phase = posing | cracking | finished

// `skeleton` has the limits that count now. `first_pose` is the one before any crack, and
// `in_place` counts the joints that are as pictured.
pub data Position {
  creature: Creature,
  title: Text,
  phase: Phase,
  skeleton: Skeleton,
  picture: Pose,
  first_pose: Pose,
  pose: Pose,
  in_place: Int,
  has_cracks: Bool = false,
  last_move: Move? = none,
  marked: List<Int> = [],
  hinted: Int? = none,
}

pub fn Position.of_game(stretch: Stretch, game: Game) -> Position {
  Position {
    creature: stretch.creature,
    title: stretch.title,
    phase: if game.is_solved() { :finished } else { :cracking },
    skeleton: game.puzzle.skeleton,
    picture: game.puzzle.picture,
    first_pose: game.puzzle.start,
    pose: game.pose,
    in_place: game.in_place(),
    has_cracks: not game.cracks.is_empty(),
  }
}

pub fn Position.of_round(stretch: Stretch, round: Round) -> Position {
  Position {
    ..Position.of_game(stretch, round.game),
    last_move: round.last_move,
    marked: round.marked(),
    hinted: round.tip?.joint,
  }
}

// A draft's cracks begin at its picture, and coming back there finishes nothing. They're out of
// sight while the picture is posed.
pub fn Position.of_draft(draft: Draft) -> Position {
  posed = Position {
    creature: draft.creature,
    title: "Your own stretch",
    phase: :posing,
    skeleton: draft.skeleton,
    picture: draft.picture(),
    first_pose: draft.picture(),
    pose: draft.picture(),
    in_place: draft.picture().size,
  }

  if draft.step == :posing { return posed }
  Position {
    ..posed,
    phase: :cracking,
    pose: draft.start(),
    in_place: draft.in_place(),
    has_cracks: not draft.cracks().is_empty(),
    last_move: draft.last_move,
    marked: draft.marked(),
  }
}

pub fn Position.limit(self, joint: Int) -> Int { @skeleton.limits[joint] }

pub fn Position.is_stiff(self, joint: Int) -> Bool {
  @creature.anatomy.joints[joint].is_stiff_at(@limit(joint))
}

// The pose that a crack would give, whether or not the limits allow it.
pub fn Position.cracked(self, joint: Int) -> Pose { @skeleton.cracked(@pose, joint) }
