// What's on the stage, and how it moves.
import ./animation { Animation }
import ./game { Outcome }
import ./heads { Mood }
import ./hold
import ./motion
import ./play
import ./screen
import ./sound

pub live creature = play.level.creature
pub live game = play.game
pub live marked = play.marked
pub live tip = play.tip
pub live is_solved = play.is_solved
pub live anatomy = @creature.anatomy

var pointed_at: Int? = none
pub var shown = Animation.resting(@anatomy, @game, screen.shape)

// The sky brightens as joints come right, and the sun clears the hills with the last of them.
pub live dawn = if @is_solved { 1.0 } else { 0.55 * F64(@game.in_place()) / F64(@game.pose.size) }

pub live mood: Mood = if @is_solved {
  :awake
} else if not @marked.is_empty() {
  :wincing
} else if @game.cracks.is_empty() {
  :asleep
} else {
  :drowsy
}

// The joint that a finger, the pointer or the focus is on, and the pose that cracking it would
// give.
pub data Preview { joint: Int, pose: List<Int> }

pub live preview = (hold.joint else @pointed_at).map(joint => Preview {
  joint,
  pose: @game.puzzle.skeleton.cracked(@game.pose, joint),
})

pub fn point_at(joint: Int?) { @pointed_at = joint }

pub fn crack(joint: Int) { play.crack(joint) }

// Shows what came of a crack.
pub fn answer(joint: Int, outcome: Outcome) {
  @pointed_at = none
  match outcome {
    :cracked | :taken_back => swing_from(joint)
    :refused(joints) => {
      @shown.flinch(joints, @game.puzzle.skeleton.cracked(@game.pose, joint))
      sound.groan()
    }
    :straight => {}
  }
}

pub fn swing_from(joint: Int) {
  // The new bends should be seen without a preview on top of them.
  @pointed_at = none
  @shown.ripple(@anatomy, @game, joint, screen.shape)
  sound.ripple(motion.distances(@game.puzzle.skeleton, joint))
}

// Call this when another game takes the stage, since it may have other joints.
pub fn reset() {
  hold.stop()
  @pointed_at = none
  @shown = Animation.resting(@anatomy, @game, screen.shape)
}

task fit_screen {
  restart on screen.shape

  @shown = Animation.resting(@anatomy, @game, screen.shape)
}

task animate {
  run while not @shown.is_still()

  if Window.matches_media("(prefers-reduced-motion: reduce)") {
    @shown = Animation.resting(@anatomy, @game, screen.shape)
    return
  }

  var last_frame = await Window.next_frame()
  loop {
    now = await Window.next_frame()

    // A hidden tab gets no frames, so a long gap counts as a short one.
    @shown.advance(min(now - last_frame, 50.0) / 1000.0)
    last_frame = now
  }
}
