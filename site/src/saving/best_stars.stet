// Each stretch's best stars. All tabs share them under one key, which also has the last set stretch
// that was opened. A tab holds on to what the browser refuses, and adds it to whatever has been
// saved by the time that there's room.
import storage
import ../notice
import ../own
import ../progress { Progress }
import ../round { Round }
import ../score { Stars }
import ../series
import ../stretch { Stretch }
import ./own_stretches
import ./store

// This only writes. After a failed save, a slot's value and its `change` ignore other tabs.
live slot =
  storage.slot(store.progress_name, Progress(), from_text: Progress.read, shows_notice: false)

live other_tabs = storage.watch("", on.outside_change: refresh())

// What this tab has yet to save.
var unsaved = Progress()

// The last set stretch that was saved when this tab opened its own. If that changes, another tab
// has opened one later.
var opened_over: Text? = none

// What's saved, with what this tab has yet to save.
var latest = saved()

pub fn of(stretch: Stretch) -> Stars { under(stretch.id() else return 0) }

pub fn under(id: Str) -> Stars { @latest.stars(id) }

pub fn last_set_stretch() -> Stretch? { series.with_id(try @latest.last_set_id()) }

pub fn record(stretch: Stretch, round: Round) {
  id = stretch.id() else return
  if own_stretches.is_deleted(stretch) { return }
  @unsaved.record(id, round)
  save_all()

  // Its stars are all that there is to save of a finished round.
  if not is_behind() { notice.report(:round, true) }
}

pub fn note_opened(id: Str) {
  @unsaved.note_opened(id)
  @opened_over = saved().last_set_id()
  save_all()
}

// Call this once an own stretch has been removed, and its stars go too.
pub fn note_removed(id: Str) {
  if as_written().stars(id) > 0 { save_all() } else { refresh() }
}

// Saves what the browser refused before, in case there's room now.
pub fn retry() {
  if is_behind() { save_all() }
}

fn is_behind() -> Bool { @slot.has_failed or @unsaved != Progress() }

fn save_all() {
  refresh()
  @slot.set(@latest)

  // An own stretch's stars aren't safe until the stretch is.
  if not @slot.has_failed and own_ids(@unsaved).all(id => store.retry(:own_stretch(id))) {
    @unsaved = Progress()
  }

  notice.report(:stars, @unsaved.ids().is_empty())
  notice.report(:last_stretch, not @slot.has_failed)
}

fn refresh() {
  store.drop_outdated()
  for id in own_ids(@unsaved) {
    if store.get(:own_stretch(id)) is none { @unsaved.forget(id) }
  }

  @latest = saved()
  if @latest.last_set_id() != @opened_over { @unsaved.note_opened(none) }
  @latest.merge(@unsaved)
}

// A deleted stretch's stars are left out, in case the tab that deleted it couldn't save.
fn saved() -> Progress {
  var found = as_written()
  for id in own_ids(found) {
    if store.in_browser(:own_stretch(id)) is none { found.forget(id) }
  }

  found
}

fn as_written() -> Progress {
  text = store.get(:progress) else return Progress()
  Progress.read(text) else Progress()
}

fn own_ids(progress: Progress) -> List<Text> {
  progress.ids().filter(id => id.starts_with(own.id_prefix))
}
