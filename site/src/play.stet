// The round that's being played.
import ./game { Game, Outcome }
import ./levels

// What the player last did, which the page answers until they do something else.
pub data Move { joint: Int, outcome: Outcome }

pub var level = levels.all[0]
pub var game = Game(levels.all[0].puzzle)
pub var last_move: Move? = none

pub live anatomy = @level.creature.anatomy
pub live is_solved = @game.is_solved()

// The joints that the last crack would have taken beyond their limits.
pub live marked: List<Int> = if @last_move?.outcome is some(:refused(joints)) { joints } else { [] }

pub fn crack(joint: Int) {
  if @is_solved { return }
  @last_move = Move { joint, outcome: @game.crack(joint) }
}
