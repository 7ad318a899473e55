// The round that's being played.
import random
import ./animation { Animation }
import ./creature { Creature }
import ./game { Game, Outcome }
import ./heads { Mood }
import ./hint { Hint }
import ./levels { Level }
import ./motion
import ./saved
import ./score
import ./sound

// What the player last did, which the page answers until they do something else.
pub data Move { joint: Int, outcome: Outcome }

pub var level = saved.last_opened
pub var game = Game(@level.puzzle)
pub var last_move: Move? = none
pub var tip: Hint? = none
pub var was_hinted = false
var pointed_at: Int? = none
pub var shown = Animation.resting(@level.creature.anatomy, @game)

pub live anatomy = @level.creature.anatomy
pub live is_solved = @game.is_solved()
pub live can_undo = not @game.cracks.is_empty() and not @is_solved
pub live can_restart = not @game.cracks.is_empty() or @was_hinted
pub live stars = score.stars(@game.cracks.size, @game.puzzle.par(), @was_hinted)

// The sky brightens as joints come right, and the sun clears the hills with the last of them.
pub live dawn = if @is_solved { 1.0 } else { 0.55 * F64(@game.in_place()) / F64(@game.pose.size) }

pub live mood: Mood = if @is_solved {
  :awake
} else if not @marked.is_empty() {
  :wincing
} else if @game.cracks.is_empty() {
  :asleep
} else {
  :drowsy
}

// The joints that the last crack would have taken beyond their limits.
pub live marked: List<Int> = if @last_move?.outcome is some(:refused(joints)) { joints } else { [] }

// The joint that the pointer or the focus is on, and the pose that cracking it would give.
pub data Preview { joint: Int, pose: List<Int> }

pub live preview = @pointed_at.map(joint => Preview {
  joint,
  pose: @game.puzzle.skeleton.cracked(@game.pose, joint),
})

pub fn point_at(joint: Int?) { @pointed_at = joint }

pub fn crack(joint: Int) {
  if @is_solved { return }

  // The new bends should be seen without a preview on top of them.
  @pointed_at = none
  outcome = @game.crack(joint)
  @last_move = Move { joint, outcome }
  match outcome {
    :cracked | :taken_back => {
      @tip = none
      swing_from(joint)
    }
    :refused(joints) => {
      @shown.flinch(joints, @game.puzzle.skeleton.cracked(@game.pose, joint))
      sound.groan()
    }
    :straight => {}
  }

  if @is_solved {
    saved.record(@level, @stars)
    sound.fanfare()
  }
}

pub fn undo() {
  if @game.cracks.last() is some(joint) { crack(joint) }
}

pub fn ask_for_hint() {
  if @is_solved { return }
  @tip = Hint.for_game(@game)
  @was_hinted = true
  @last_move = none
}

pub fn restart() {
  reset()
  swing_from(0)
}

pub fn open(chosen: Level) {
  @level = chosen
  saved.note_opened(chosen)
  reset()
  @shown = Animation.resting(@anatomy, @game)
}

pub fn open_restless_night(sleeper: Creature) {
  var rng = random.new(Random.below(1_000_000_000))
  open(levels.restless_night(sleeper, edit rng))
}

fn reset() {
  @game = Game(@level.puzzle)
  @last_move = none
  @tip = none
  @was_hinted = false
  @pointed_at = none
}

fn swing_from(joint: Int) {
  @shown.ripple(@anatomy, @game, joint)
  sound.ripple(motion.distances(@game.puzzle.skeleton, joint))
}

task animate {
  run while not @shown.is_still()

  if Window.matches_media("(prefers-reduced-motion: reduce)") {
    @shown = Animation.resting(@anatomy, @game)
    return
  }

  var last_frame = await Window.next_frame()
  loop {
    now = await Window.next_frame()

    // A hidden tab gets no frames, so a long gap counts as a short one.
    @shown.advance(min(now - last_frame, 50.0) / 1000.0)
    last_frame = now
  }
}
