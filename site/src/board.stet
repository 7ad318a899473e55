// What's on the stage, and how it moves. It's the round, unless a draft has taken its place.
import ./animation { Animation }
import ./game { Game, Outcome }
import ./heads { Mood }
import ./hold
import ./making
import ./motion
import ./play
import ./screen
import ./sound

pub live creature = making.draft?.creature else play.stretch.creature
pub live title = if making.draft is none { play.stretch.title } else { "Your own stretch" }

pub live game = if making.draft is some(draft) {
  if making.is_posing { Game(draft.kinks.puzzle) } else { draft.kinks }
} else {
  play.game
}

pub live marked = if making.draft is some(draft) {
  if making.is_posing { [] } else { draft.marked() }
} else {
  play.marked
}

pub live tip = if making.draft is none { play.tip } else { none }
pub live is_solved = making.draft is none and play.is_solved
pub live anatomy = @creature.anatomy

// A draft's limits aren't its game's.
pub live limits = making.draft?.skeleton.limits else play.game.puzzle.skeleton.limits
live is_up = @is_solved or making.is_posing

var pointed_at: Int? = none
pub var shown = Animation.resting(@anatomy, @game, screen.shape)

// The sky brightens as joints come right, and the sun clears the hills with the last of them.
pub live dawn = if @is_up { 1.0 } else { 0.55 * F64(@game.in_place()) / F64(@game.pose.size) }

pub live mood: Mood = if @is_up {
  :awake
} else if not @marked.is_empty() {
  :wincing
} else if @game.cracks.is_empty() {
  :asleep
} else {
  :drowsy
}

// The joint that a finger, the pointer or the focus is on, and the pose that cracking it would
// give.
pub data Preview { joint: Int, pose: List<Int> }

pub live preview = (hold.joint else @pointed_at).map(joint => Preview {
  joint,
  pose: @game.puzzle.skeleton.cracked(@game.pose, joint),
})

pub fn is_stiff(joint: Int) -> Bool { @anatomy.joints[joint].is_stiff_at(@limits[joint]) }

pub fn point_at(joint: Int?) { @pointed_at = joint }

pub fn crack(joint: Int) {
  if making.draft is none { play.crack(joint) } else { making.crack(joint) }
}

// Shows what came of a crack.
pub fn answer(joint: Int, outcome: Outcome) {
  @pointed_at = none
  match outcome {
    :cracked | :taken_back => swing_from(joint)
    :refused(joints) => {
      @shown.flinch(joints, @game.puzzle.skeleton.cracked(@game.pose, joint))
      sound.groan()
    }
    :straight => {}
  }
}

pub fn swing_from(joint: Int) {
  // The new bends should be seen without a preview on top of them.
  @pointed_at = none
  @shown.ripple(@anatomy, @game, joint, screen.shape)
  sound.ripple(motion.distances(@game.puzzle.skeleton, joint))
}

pub fn follow_pose() { @shown.glide(@anatomy, @game, screen.shape) }

// Call this when another game takes the stage, since it may have other joints.
pub fn reset() {
  hold.stop()
  @pointed_at = none
  @shown = Animation.resting(@anatomy, @game, screen.shape)
}

task fit_screen {
  restart on screen.shape

  @shown = Animation.resting(@anatomy, @game, screen.shape)
}

task animate {
  run while not @shown.is_still()

  if Window.matches_media("(prefers-reduced-motion: reduce)") {
    @shown = Animation.resting(@anatomy, @game, screen.shape)
    return
  }

  var last_frame = await Window.next_frame()
  loop {
    now = await Window.next_frame()

    // A hidden tab gets no frames, so a long gap counts as a short one.
    @shown.advance(min(now - last_frame, 50.0) / 1000.0)
    last_frame = now
  }
}
