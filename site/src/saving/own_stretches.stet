// The stretches that a player has made or been sent. A search for each would make a long list slow,
// so it's saved with a way through it, which is quick to check. Its par is found when it's opened.
import json { Json }
import ../creature { Species }
import ../own { Title }
import ../puzzle { Puzzle }
import ../series
import ../stiff
import ../stretch { Stretch }
import ./best_stars
import ./last_opened
import ./rounds
import ./store

// A newer stretch has a higher `place`.
data SavedOwn {
  creature: Species,
  title: Title,
  limits: List<Int>? = none,
  picture: List<Int>,
  tangle: List<Int>,
  place: Int,
}

SavedOwn is Json { is_saved = true }

// An own stretch as the list has it. `way` is private, since its tangle may not be the shortest.
pub type Entry {
  pub readonly key id: Text,
  pub readonly species: Species,
  pub readonly title: Title,
  pub readonly place: Int,
  way: Puzzle,
}
  // Whatever is listed can be played.
  claim own.can_be_made(@way.skeleton, @way.picture, @way.start)
  claim stiff.suits(series.creature_of(@species).anatomy, @way.skeleton)

// The oldest comes first.
pub fn entries() -> List<Entry> {
  store.own_ids().filter_map(entry_under).sorted_by(entry => (entry.place, entry.id[..]))
}

pub fn with_id(id: Str) -> Stretch? { entry_under(id)?.stretch() }

fn entry_under(id: Str) -> Entry? { Entry.read(id, try store.get(:own_stretch(id))) }

// Adds an own stretch unless it's there already, and returns it with the title that it's saved
// under.
pub fn add(stretch: Stretch) -> Stretch {
  id = own.id_for(stretch.creature.species, stretch.puzzle)
  if entry_under(id) is some(known) {
    // The browser may have found room for it since.
    best_stars.retry()
    _ = store.retry(:own_stretch(id))
    return Stretch { ..stretch, title: known.title }
  }

  // One that was damaged, or that the browser refused, may have left its stars and round behind.
  remove(id)
  newest = entries().last()?.place else 0
  store.set(:own_stretch(id), text_for(stretch, newest.checked_add(1) else newest))
  stretch
}

pub fn delete(id: Str) {
  remove(id)
  last_opened.note_deleted(id)
}

fn remove(id: Str) {
  store.set(:own_stretch(id), none)
  store.set(:round(id), none)
  best_stars.note_removed(id)
}

// Another tab may delete a stretch while this one is playing it.
pub fn is_deleted(stretch: Stretch) -> Bool {
  stretch.kind == :own and stretch.id() is some(id) and store.get(:own_stretch(id)) is none
}

// Whether it's an own stretch that the browser wouldn't save.
pub fn is_refused(stretch: Stretch) -> Bool {
  stretch.kind == :own and stretch.id() is some(id) and store.is_refused(:own_stretch(id))
}

fn text_for(stretch: Stretch, place: Int) -> Text {
  json.encode(SavedOwn {
    creature: stretch.creature.species,
    title: Title.of(stretch.title) else panic("an own stretch's title can't be saved"),
    limits: stiff.limits_to_keep(stretch.creature.anatomy, stretch.puzzle.skeleton),
    picture: stretch.puzzle.picture,
    tangle: stretch.puzzle.tangle,
    place,
  })
}

// Returns none if it's damaged, even into another puzzle than the one that its id names.
fn Entry.read(id: Str, text: Str) -> Entry? {
  claim if result is some(entry) { entry.id == id }

  saved = try json.try_decode<SavedOwn>(text)
  if saved.tangle.size > own.max_par { return none }
  skeleton = try stiff.skeleton_for(series.creature_of(saved.creature).anatomy, saved.limits)
  way = try Puzzle.unsearched(skeleton, saved.picture, saved.tangle)
  if way.start == way.picture or own.id_for(saved.creature, way) != id { return none }
  Entry { id, species: saved.creature, title: saved.title, place: saved.place, way }
}

pub fn Entry.stretch(self) -> Stretch {
  claim result.kind == :own and result.title == @title and result.creature.species == @species
  claim result.puzzle.picture == @way.picture and result.puzzle.start == @way.start
  claim result.puzzle.skeleton == @way.skeleton
  claim stiff.suits(result.creature.anatomy, result.puzzle.skeleton)
  claim result.puzzle.has_true_par() and 1 <= result.puzzle.par() <= 14

  puzzle = own.puzzle_between(@way.skeleton, @way.picture, @way.start) else panic("there's no way")
  own.stretch_for(series.creature_of(@species), @title, puzzle)
}

pub fn Entry.is_under_way(self) -> Bool { rounds.under(@id, @way).is_under_way() }

// A saved stretch is never read back with other limits.
pub proof fn a_stretch_comes_back_with_its_limits(stretch: Stretch, place: Int, id: Str) {
  require identical(stretch.creature, series.creature_of(stretch.creature.species))
  require stiff.suits(stretch.creature.anatomy, stretch.puzzle.skeleton)

  claim if text_for(stretch, place) returns text {
    if Entry.read(id, text) returns some(entry) { entry.way.skeleton == stretch.puzzle.skeleton }
  }
}
