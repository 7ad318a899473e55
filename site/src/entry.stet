// An own stretch as the browser keeps it. A search for each would make a long list slow, so it's
// kept with a way through it, which is quick to check. Its par is found when it's opened.
import json { Json }
import ./creature { Species }
import ./kept
import ./own { Title }
import ./puzzle { Puzzle }
import ./series
import ./stiff
import ./stretch { Stretch }

// A newer stretch has a higher `place`.
data KeptOwn {
  creature: Species,
  title: Title,
  limits: List<Int>? = none,
  picture: List<Int>,
  tangle: List<Int>,
  place: Int,
}

KeptOwn is Json { is_saved = true }

// `way` is private, since its tangle may not be the shortest.
pub type Entry {
  pub readonly key id: Text,
  pub readonly species: Species,
  pub readonly title: Title,
  pub readonly place: Int,
  way: Puzzle,
}
  // Whatever is listed can be played.
  claim own.can_be_made(@way.skeleton, @way.picture, @way.start)
  claim stiff.suits(series.creature_of(@species).anatomy, @way.skeleton)

pub fn text_for(stretch: Stretch, place: Int) -> Text {
  json.encode(KeptOwn {
    creature: stretch.creature.species,
    title: Title.of(stretch.title) else panic("an own stretch's title can't be kept"),
    limits: stiff.limits_to_keep(stretch.creature.anatomy, stretch.puzzle.skeleton),
    picture: stretch.puzzle.picture,
    tangle: stretch.puzzle.tangle,
    place,
  })
}

// Returns none if it's damaged, even into another puzzle than the one that its id names.
pub fn Entry.read(id: Str, text: Str) -> Entry? {
  claim if result is some(entry) { entry.id == id }

  save = try json.try_decode<KeptOwn>(text)
  if save.tangle.size > own.max_par { return none }
  skeleton = try stiff.skeleton_for(series.creature_of(save.creature).anatomy, save.limits)
  way = try Puzzle.unsearched(skeleton, save.picture, save.tangle)
  if way.start == way.picture or own.id_for(save.creature, way) != id { return none }
  Entry { id, species: save.creature, title: save.title, place: save.place, way }
}

pub fn Entry.stretch(self) -> Stretch {
  claim result.kind == :own and result.title == @title and result.creature.species == @species
  claim result.puzzle.picture == @way.picture and result.puzzle.start == @way.start
  claim result.puzzle.skeleton == @way.skeleton
  claim stiff.suits(result.creature.anatomy, result.puzzle.skeleton)
  claim result.puzzle.has_true_par() and 1 <= result.puzzle.par() <= 14

  puzzle = own.puzzle_between(@way.skeleton, @way.picture, @way.start) else panic("there's no way")
  own.stretch_for(series.creature_of(@species), @title, puzzle)
}

pub fn Entry.is_under_way(self, round_text: Str?) -> Bool {
  kept.read_round(@way, round_text).is_under_way()
}

// A saved stretch is never read back with other limits.
pub proof fn a_stretch_comes_back_with_its_limits(stretch: Stretch, place: Int, id: Str) {
  require identical(stretch.creature, series.creature_of(stretch.creature.species))
  require stiff.suits(stretch.creature.anatomy, stretch.puzzle.skeleton)

  claim if text_for(stretch, place) returns text {
    if Entry.read(id, text) returns some(entry) { entry.way.skeleton == stretch.puzzle.skeleton }
  }
}
