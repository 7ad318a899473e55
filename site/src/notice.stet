// The notice that the browser wouldn't save. There's one for everything, so two never show.

pub type Subject = round | deal | stars | last_stretch | sound

// What the latest save failed for. The player is told once, until a save of it succeeds.
var failing = Set<Subject>()
var undismissed = Set<Subject>()

pub live is_showing = not @undismissed.is_empty()

pub fn report(subject: Subject, was_saved: Bool) {
  if was_saved {
    _ = @failing.swap_remove(subject)
    _ = @undismissed.swap_remove(subject)
  } else if not @failing.has(subject) {
    // Which stretch was open is too little to tell a player again for.
    if subject != :last_stretch or @failing.is_empty() { @undismissed.add(subject) }
    @failing.add(subject)
  }
}

// Its button goes with it. From the stage, Tab goes to the first joint.
fn dismiss() {
  @undismissed = Set()
  Window.focus("stage")
}

pub view Notice() {
  if @is_showing {
    <p class="not-saved" role="alert">
      "Your changes couldn't be saved on this device. "
      <button class="link" on.click={dismiss()}>"Dismiss"</button>
    </p>
  }
}
