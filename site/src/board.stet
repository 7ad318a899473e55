// What's on the stage, and how it moves. It's the round, unless a draft has taken its place.
import ./animation { Animation }
import ./game { Outcome }
import ./heads { Mood }
import ./hold
import ./making
import ./motion
import ./play
import ./position { Position }
import ./screen
import ./sound

pub live position = making.open_draft.map(Position.of_draft) else play.position
pub live anatomy = @position.creature.anatomy
live is_up = @position.phase != :cracking

var pointed_at: Int? = none
pub var shown = Animation.resting(@position, screen.shape)

// The sky brightens as joints come right, and the sun clears the hills with the last of them.
pub live dawn = if @is_up { 1.0 } else { 0.55 * F64(@position.in_place) / F64(@position.pose.size) }

pub live mood: Mood = if @is_up {
  :awake
} else if not @position.marked.is_empty() {
  :wincing
} else if not @position.has_cracks {
  :asleep
} else {
  :drowsy
}

// The joint that a finger, the pointer or the focus is on, and the pose that cracking it would
// give.
pub data Preview { joint: Int, pose: List<Int> }

pub live preview =
  (hold.joint else @pointed_at).map(joint => Preview { joint, pose: @position.cracked(joint) })

pub fn point_at(joint: Int?) { @pointed_at = joint }

pub type Request = crack(joint: Int) | undo | restart | hint

// Passes a press or a key to whichever has the stage.
pub fn send(request: Request) {
  if making.open_draft is none { play.handle(request) } else { making.handle(request) }
}

// Shows what came of a crack.
pub fn answer(joint: Int, outcome: Outcome) {
  @pointed_at = none
  match outcome {
    :cracked | :taken_back => swing_from(joint)
    :refused(joints) => {
      @shown.flinch(joints, @position.cracked(joint))
      sound.groan()
    }
    :straight => {}
  }
}

pub fn swing_from(joint: Int) {
  // The new bends should be seen without a preview on top of them.
  @pointed_at = none
  @shown.ripple(@position, joint, screen.shape)
  sound.ripple(motion.distances(@position.skeleton, joint))
}

pub fn follow_pose() { @shown.glide(@position, screen.shape) }

// Call this when another round or draft takes the stage, since it may have other joints.
pub fn reset() {
  hold.stop()
  @pointed_at = none
  @shown = Animation.resting(@position, screen.shape)
}

task fit_screen {
  restart on screen.shape

  @shown = Animation.resting(@position, screen.shape)
}

task animate {
  run while not @shown.is_still()

  if Window.matches_media("(prefers-reduced-motion: reduce)") {
    @shown = Animation.resting(@position, screen.shape)
    return
  }

  var last_frame = await Window.next_frame()
  loop {
    now = await Window.next_frame()

    // A hidden tab gets no frames, so a long gap counts as a short one.
    @shown.advance(min(now - last_frame, 50.0) / 1000.0)
    last_frame = now
  }
}
