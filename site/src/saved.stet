import ./entry { Entry }
import ./kept
import ./notice
import ./own
import ./round { Round }
import ./saving/best_stars
import ./saving/deals
import ./saving/store
import ./score { Stars }
import ./series
import ./solver
import ./stretch { Stretch }

// This is always a set stretch. If an own one has been opened since, "last_own" has its id.
pub live last_opened = best_stars.last_set_stretch() else series.all[0]

pub fn stars(stretch: Stretch) -> Stars {
  id = stretch.id() else return 0
  stars_under(id)
}

pub fn stars_under(id: Str) -> Stars { best_stars.under(id) }

pub fn record(stretch: Stretch, round: Round) {
  id = stretch.id() else return

  // Its stars are all that there is to save of a finished round.
  if not is_deleted(stretch) and best_stars.record(id, round) { notice.report(:round, true) }
}

// What a page opens with: the random kinks that were open, or else the last stretch.
pub fn at_load() -> (Stretch, Round) {
  if deals.at_load() is some(dealt) { return dealt }
  stretch = stretch_under(store.get(:behind_draft))
    else stretch_under(store.get(:last_own))
    else @last_opened
  (stretch, round_of(stretch))
}

fn stretch_under(id: Str?) -> Stretch? {
  series.with_id(try id) else (try entry_under(try id)).stretch()
}

// Cancel goes back to it, whatever other tabs open. It's none unless a draft has the stage.
pub fn note_behind_draft(stretch: Stretch?) { store.set(:behind_draft, stretch?.id()) }

// The round from which play goes on when this stretch is opened.
pub fn round_of(stretch: Stretch) -> Round {
  id = stretch.id() else return Round(stretch.puzzle)
  kept.read_round(stretch.puzzle, store.get(:round(id)))
}

// `under_way` has the ids of the set and own stretches that have a round to go on with.
pub data Listing { own: List<Entry>, under_way: List<Text> }

pub fn listing() -> Listing {
  // It would be slow with many own stretches.
  claim solver.shortest_route never called

  listed = entries()
  set_ids = series.all
    .filter(stretch => round_of(stretch).is_under_way())
    .filter_map(stretch => stretch.id())
  own_ids = listed.filter(one => one.is_under_way(store.get(:round(one.id)))).map(one => one.id)
  Listing { own: listed, under_way: set_ids + own_ids }
}

// A round that's finished, or back at its start with no hint, clears what was kept.
pub fn keep(stretch: Stretch, round: Round) {
  best_stars.retry()
  id = stretch.id() else return deals.save_round(stretch, round)
  if is_deleted(stretch) { return }

  // A reload comes back to an own stretch's round only if the stretch itself was saved.
  is_listed = store.retry(:own_stretch(id))
  _ = store.retry(:last_own)
  store.set(:round(id), kept.round_text(round))

  // Clearing a round takes no room, so it doesn't show whether there is any.
  if round.is_under_way() {
    notice.report(:round, is_listed and not store.is_refused(:round(id)))
  }
}

pub fn note_opened(stretch: Stretch) {
  id = stretch.id() else panic("a deal has no id")
  if stretch.kind == :own { return store.set(:last_own, id) }
  store.set(:last_own, none)
  best_stars.note_opened(id)
}

// Each own stretch is kept under its id, so that two tabs can't wipe each other's.
fn entry_under(id: Str) -> Entry? { Entry.read(id, try store.get(:own_stretch(id))) }

// The oldest comes first.
fn entries() -> List<Entry> {
  store.own_ids().filter_map(entry_under).sorted_by(one => (one.place, one.id[..]))
}

// Adds an own stretch unless it's there already, and returns it with the title that it's kept
// under.
pub fn add(stretch: Stretch) -> Stretch {
  id = own.id_for(stretch.creature.species, stretch.puzzle)
  if entry_under(id) is some(known) {
    // The browser may have found room for it since.
    best_stars.retry()
    _ = store.retry(:own_stretch(id))
    return Stretch { ..stretch, title: known.title }
  }

  // One that was damaged, or that the browser refused, may have left its stars and round behind.
  remove(id)
  newest = entries().last()?.place else 0
  store.set(:own_stretch(id), entry.text_for(stretch, newest.checked_add(1) else newest))
  stretch
}

pub fn delete(id: Str) {
  remove(id)
  if store.get(:last_own) == id { store.set(:last_own, none) }
}

// Another tab may delete a stretch while this one is playing it.
fn is_deleted(stretch: Stretch) -> Bool {
  stretch.kind == :own and stretch.id() is some(id) and store.get(:own_stretch(id)) is none
}

fn remove(id: Str) {
  store.set(:own_stretch(id), none)
  store.set(:round(id), none)
  best_stars.note_removed(id)
}

// Whether it's an own stretch that the browser wouldn't save.
pub fn is_refused(stretch: Stretch) -> Bool {
  stretch.id() is some(id) and store.is_refused(:own_stretch(id))
}
