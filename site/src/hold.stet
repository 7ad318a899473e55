// A finger that rests on a joint, to preview its crack without making it.

const hold_time = 500ms

// The joint that's being held.
pub var joint: Int? = none

// These describe the latest press, and outlast it, since its click or its menu may come after it.
var finger: Int? = none
var was_held = false

// A second finger doesn't disturb one that's holding.
pub fn press(pressed: Int, event: PointerEvent) {
  if @joint is not none { return }
  stop()
  @was_held = false
  @finger = if event.touch { event.id } else { none }
  if event.touch { wait_on(pressed) }
}

action wait_on(pressed: Int) {
  restart if running

  await sleep(hold_time)
  @joint = pressed
  @was_held = true
}

pub fn lift(event: PointerEvent) {
  if @finger == event.id { stop() }
}

pub fn stop() {
  wait_on.stop()
  @joint = none
}

// Some browsers send a click when a hold ends, and some don't. A key's click has no count.
pub fn is_end_of_hold(click: PointerEvent) -> Bool { @was_held and click.click_count > 0 }

pub fn keep_menu_away(event: PointerEvent) {
  if event.touch or @finger is not none { event.prevent_default() }
}
