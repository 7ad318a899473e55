// Which stretch was open. A page opens with the first of these that the browser has:
//
// 1. The tab's deal, which deals.stet saves.
// 2. The stretch behind the tab's open draft, so that Cancel goes back to it whatever other tabs
//    have opened.
// 3. The last own stretch that any tab opened, unless a set one has been opened since.
// 4. The last set stretch that any tab opened, which is saved with the stars.
import ../round { Round }
import ../series
import ../stretch { Stretch }
import ./best_stars
import ./deals
import ./own_stretches
import ./rounds
import ./store

pub fn at_load() -> (Stretch, Round) {
  if deals.at_load() is some(dealt) { return dealt }
  stretch = with_id(store.get(:behind_draft)) else with_id(store.get(:last_own)) else set_stretch()
  (stretch, rounds.of(stretch))
}

fn with_id(id: Str?) -> Stretch? { series.with_id(try id) else own_stretches.with_id(try id) }

// A new player gets the first.
pub fn set_stretch() -> Stretch { best_stars.last_set_stretch() else series.all[0] }

// Call this when a set or own stretch is opened.
pub fn note(stretch: Stretch) {
  id = stretch.id() else panic("a deal is saved as a deal")
  if stretch.kind == :own { return store.set(:last_own, id) }
  store.set(:last_own, none)
  best_stars.note_opened(id)
}

// It's none unless a draft has the stage.
pub fn note_behind_draft(stretch: Stretch?) { store.set(:behind_draft, stretch?.id()) }

pub fn note_deleted(id: Str) {
  if store.get(:last_own) == id { store.set(:last_own, none) }
}

// Saves the last own stretch's id if the browser refused it, in case there's room now.
pub fn retry() { _ = store.retry(:last_own) }
