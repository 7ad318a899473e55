// The round that's being played.
import random
import ./animation { Animation }
import ./creature { Creature }
import ./heads { Mood }
import ./hold
import ./kept { KeptRound }
import ./levels { Level }
import ./motion
import ./round { Round }
import ./saved
import ./screen
import ./sound

var at_load = saved.at_load()
pub var level = @at_load.0
var round = @at_load.1
pub var wont_be_kept = false
var pointed_at: Int? = none
pub var shown = Animation.resting(@level.creature.anatomy, @round.game, screen.shape)

pub live game = @round.game
pub live last_move = @round.last_move
pub live tip = @round.tip
pub live was_hinted = @round.was_hinted
pub live marked = @round.marked()
pub live stars = @round.stars()
pub live anatomy = @level.creature.anatomy
pub live is_solved = @game.is_solved()
pub live can_undo = not @game.cracks.is_empty() and not @is_solved
pub live can_restart = not @game.cracks.is_empty() or @was_hinted

// The sky brightens as joints come right, and the sun clears the hills with the last of them.
pub live dawn = if @is_solved { 1.0 } else { 0.55 * F64(@game.in_place()) / F64(@game.pose.size) }

pub live mood: Mood = if @is_solved {
  :awake
} else if not @marked.is_empty() {
  :wincing
} else if @game.cracks.is_empty() {
  :asleep
} else {
  :drowsy
}

// The joint that a finger, the pointer or the focus is on, and the pose that cracking it would
// give.
pub data Preview { joint: Int, pose: List<Int> }

pub live preview = (hold.joint else @pointed_at).map(joint => Preview {
  joint,
  pose: @game.puzzle.skeleton.cracked(@game.pose, joint),
})

pub fn point_at(joint: Int?) { @pointed_at = joint }

pub fn crack(joint: Int) {
  outcome = @round.crack(joint) else return

  // The new bends should be seen without a preview on top of them.
  @pointed_at = none
  match outcome {
    :cracked | :taken_back => {
      saved.keep(@level, @round)
      swing_from(joint)
    }
    :refused(joints) => {
      @shown.flinch(joints, @game.puzzle.skeleton.cracked(@game.pose, joint))
      sound.groan()
    }
    :straight => {}
  }

  if @is_solved {
    saved.record(@level, @round)
    sound.fanfare()
  }
}

pub fn undo() {
  if @game.cracks.last() is some(joint) { crack(joint) }
}

pub fn ask_for_hint() {
  had_hint = @was_hinted
  @round.ask_for_hint()
  if @was_hinted != had_hint { saved.keep(@level, @round) }
}

pub fn restart() {
  take_up(Round(@level.puzzle))
  saved.keep(@level, @round)
  swing_from(0)
}

pub fn open(chosen: Level) {
  saved.note_opened(chosen)
  resumed = saved.round_of(chosen)

  // The round that's showing keeps its mark and its hint, unless another tab has changed it.
  is_showing = chosen.id() is some(id) and @level.id() == id
  @level = chosen
  @wont_be_kept = saved.is_refused(chosen)
  if is_showing and KeptRound(resumed) == KeptRound(@round) { return }
  hold.stop()
  take_up(resumed)
  @shown = Animation.resting(@anatomy, @game, screen.shape)
}

pub fn open_restless_night(sleeper: Creature) {
  var rng = random.new(Random.below(1_000_000_000))
  open(levels.restless_night(sleeper, edit rng))
}

pub fn delete(id: Str) {
  saved.delete(id)
  if @level.id() == id { open(saved.last_opened) }
}

fn take_up(next: Round) {
  @round = next
  @pointed_at = none
}

fn swing_from(joint: Int) {
  @shown.ripple(@anatomy, @game, joint, screen.shape)
  sound.ripple(motion.distances(@game.puzzle.skeleton, joint))
}

task fit_screen {
  restart on screen.shape

  @shown = Animation.resting(@anatomy, @game, screen.shape)
}

task animate {
  run while not @shown.is_still()

  if Window.matches_media("(prefers-reduced-motion: reduce)") {
    @shown = Animation.resting(@anatomy, @game, screen.shape)
    return
  }

  var last_frame = await Window.next_frame()
  loop {
    now = await Window.next_frame()

    // A hidden tab gets no frames, so a long gap counts as a short one.
    @shown.advance(min(now - last_frame, 50.0) / 1000.0)
    last_frame = now
  }
}
