// The round that's being played.
import ./game { Game, Outcome }
import ./heads { Mood }
import ./levels
import ./score

// What the player last did, which the page answers until they do something else.
pub data Move { joint: Int, outcome: Outcome }

var position = 0
pub live level = levels.all[@position]
pub var game = Game(levels.all[0].puzzle)
pub var last_move: Move? = none

pub live anatomy = @level.creature.anatomy
pub live is_solved = @game.is_solved()
pub live can_undo = not @game.cracks.is_empty() and not @is_solved
pub live stars = score.stars(@game.cracks.size, @game.puzzle.par(), false)

// The sky brightens as joints come right, and the sun clears the hills with the last of them.
pub live dawn = if @is_solved { 1.0 } else { 0.55 * F64(@game.in_place()) / F64(@game.pose.size) }

pub live mood: Mood = if @is_solved {
  :awake
} else if not @marked.is_empty() {
  :wincing
} else if @game.cracks.is_empty() {
  :asleep
} else {
  :drowsy
}

// The joints that the last crack would have taken beyond their limits.
pub live marked: List<Int> = if @last_move?.outcome is some(:refused(joints)) { joints } else { [] }

pub fn crack(joint: Int) {
  if @is_solved { return }
  @last_move = Move { joint, outcome: @game.crack(joint) }
}

pub fn undo() {
  if @game.cracks.last() is some(joint) { crack(joint) }
}

pub fn restart() {
  @game = Game(@level.puzzle)
  @last_move = none
}

pub fn go_on() {
  @position = (@position + 1) % levels.all.size
  restart()
}
