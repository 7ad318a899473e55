// The draft that's being made. It takes the stage from the round, which waits unchanged.
import ./board { Request }
import ./creature { Creature }
import ./draft { Draft, LimitChange, Nudge, Obstacle, Step }
import ./play
import ./saving/drafts
import ./saving/last_opened
import ./saving/own_stretches

// It may be open, or set aside.
pub var draft = drafts.at_load()

// The joint that Raise, Lower, Stiffen and Loosen act on.
pub var chosen = 0

// What came of Stiffen or Loosen, which the page tells until the maker does something else.
pub type LimitAnswer = changed | stayed(Obstacle)
pub var limit_answer: LimitAnswer? = none

// The draft, while it has the stage.
pub live open_draft = if @draft?.is_set_aside == false { @draft } else { none }
pub live is_posing = @open_draft?.step == :posing

fn change(make_change: fn(edit Draft)) {
  if edit @draft is some(edited) { make_change(edit edited) }
  save_draft()
}

fn save_draft() {
  drafts.set(@draft)
  last_opened.note_behind_draft(if @open_draft is none { none } else { play.stretch })
}

// The creature of the draft that a new one would replace, unless there's no work in it to lose.
pub fn work_at_stake() -> Creature? {
  if @draft is some(old_draft) and old_draft.has_work() { old_draft.creature } else { none }
}

pub fn begin(creature: Creature) {
  @draft = Draft(creature)
  @chosen = 0
  resume()
}

pub fn resume() {
  change(it => it.is_set_aside = false)
  show()
}

// Turning to another stretch doesn't throw a maker's work away.
pub fn set_aside() {
  if @open_draft is none { return }
  change(it => it.is_set_aside = true)
  show()
}

pub fn go_to(step: Step) {
  change(it => it.step = step)
  show()
}

pub fn choose(joint: Int) {
  @chosen = joint
  @limit_answer = none
}

pub fn nudge(way: Nudge) {
  change(it => it.nudge(@chosen, way))
  @limit_answer = none
  board.follow_pose()
}

pub fn change_limit(way: LimitChange) {
  change(it => {
    @limit_answer = if it.change_limit(@chosen, way) is some(obstacle) {
      :stayed(obstacle)
    } else {
      :changed
    }
  })
}

pub fn handle(request: Request) {
  match request {
    :crack(joint) => crack(joint)
    :undo => undo()

    // A draft has neither, and they mustn't reach the round that waits behind it.
    :restart | :hint => {}
  }
}

fn crack(joint: Int) {
  change(it => it.crack(joint))
  if @open_draft?.last_move is some(move) { board.answer(joint, move.outcome) }
}

pub fn undo() {
  if @open_draft?.cracks().last() is some(joint) and not @is_posing { crack(joint) }
}

pub fn set_title(typed: Str) { change(it => it.title = typed) }

pub fn save() {
  stretch = @open_draft?.stretch() else return
  close()
  play.open(own_stretches.add(stretch))
}

pub fn close() {
  @draft = none
  save_draft()
  show()
}

// The button that was pressed has gone. From the stage, Tab goes to the first joint.
fn show() {
  @limit_answer = none
  board.reset()
  Window.focus("stage")
}
