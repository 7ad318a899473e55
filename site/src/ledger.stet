// The stars and the last set stretch, which all tabs share under one key. A tab holds on to what
// the browser refuses, and adds it to whatever has been saved by the time that there's room.
import page { Storage }
import storage
import ./notice
import ./own
import ./progress { Progress }
import ./round { Round }
import ./shelf

const key = "progress"

// This only writes. After a failed save, a slot's value and its `change` ignore other tabs.
live slot = storage.slot(key, Progress(), from_text: Progress.read, shows_notice: false)
live other_tabs = storage.watch("", on.outside_change: refresh())

// What this tab has yet to save. Its `last_opened` is "" if that's saved.
var unsaved = Progress()

// The last stretch that was saved when this tab opened its own. If that changes, another tab has
// opened one later.
var opened_over = ""

// What's saved, with what this tab has yet to save.
pub var latest = stored()

// Returns false if the browser refused it.
pub fn record(id: Str, round: Round) -> Bool {
  @unsaved.record(id, round)
  save()
  not is_behind()
}

pub fn note_opened(id: Str) {
  @unsaved.last_opened = id
  @opened_over = stored().last_opened
  save()
}

// Call this once an own stretch is off the shelf, and its stars go too.
pub fn note_removed(id: Str) {
  if as_written().stars(id) > 0 { save() } else { refresh() }
}

// Saves what the browser refused before, in case there's room now.
pub fn catch_up() {
  if is_behind() { save() }
}

fn is_behind() -> Bool { @slot.has_failed or @unsaved != Progress() }

fn save() {
  refresh()
  @slot.set(@latest)

  // An own stretch's stars aren't safe until the stretch is.
  if not @slot.has_failed and own_ids(@unsaved).all(shelf.retry) { @unsaved = Progress() }
  notice.report(:stars, @unsaved.ids().is_empty())
  notice.report(:last_stretch, not @slot.has_failed)
}

fn refresh() {
  shelf.drop_outdated()
  for id in own_ids(@unsaved) {
    if shelf.get(id) is none { @unsaved.forget(id) }
  }

  @latest = stored()
  if @latest.last_opened != @opened_over { @unsaved.last_opened = "" }
  @latest.merge(@unsaved)
}

// A deleted stretch's stars are left out, in case the tab that deleted it couldn't save.
fn stored() -> Progress {
  var found = as_written()
  for id in own_ids(found) {
    if Storage.get(:local, id) is none { found.forget(id) }
  }

  found
}

fn as_written() -> Progress {
  Progress.read(Storage.get(:local, key) else "") else Progress()
}

fn own_ids(progress: Progress) -> List<Text> {
  progress.ids().filter(id => id.starts_with(own.id_prefix))
}
