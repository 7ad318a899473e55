// The draft that's being made. It takes the stage from the round, which waits unchanged.
import ./board
import ./creature { Creature }
import ./draft { Draft, Nudge }
import ./play
import ./saved

pub type Step = posing | kinking

pub var draft: Draft? = none
pub var step = Step.posing

// The joint that Raise and Lower act on.
pub var chosen = 0

pub live is_posing = @draft is not none and @step == :posing

pub fn begin(creature: Creature) {
  @draft = Draft(creature)
  @chosen = 0
  go_to(:posing)
}

pub fn go_to(next: Step) {
  @step = next
  show()
}

pub fn choose(joint: Int) { @chosen = joint }

pub fn nudge(way: Nudge) {
  if edit @draft is some(draft) { draft.nudge(@chosen, way) }
  board.follow_pose()
}

pub fn crack(joint: Int) {
  edit edited = @draft else return
  outcome = edited.crack(joint)
  board.answer(joint, outcome)
}

pub fn undo() {
  if @draft?.kinks.cracks.last() is some(joint) and @step == :kinking { crack(joint) }
}

pub fn set_title(typed: Str) {
  if edit @draft is some(draft) { draft.title = typed }
}

pub fn save() {
  level = @draft?.level() else return
  close()
  play.open(saved.add(level))
}

pub fn close() {
  @draft = none
  show()
}

// The button that was pressed has gone. From the stage, Tab goes to the first joint.
fn show() {
  board.reset()
  Window.focus("stage")
}
