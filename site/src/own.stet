// Which stretches a player can make, and their ids. A link and a save are held to the same rules.
import json
import unicode
import ./creature { Creature, Species }
import ./puzzle { Puzzle }
import ./series
import ./skeleton { Skeleton }
import ./stiff
import ./stretch { Stretch }

pub const max_par = 14
pub const max_title_length = 30

// One character can carry any number of accents. The longest emoji has 35 bytes.
const max_title_bytes = max_title_length * 40

pub type Title = Text where is_title(it)

// A text field has one line.
pub fn is_title(text: Str) -> Bool {
  1 <= text.size <= max_title_bytes
    and unicode.grapheme_count(text) <= max_title_length
    and unicode.trim(text) == text
    and not text.has('\n')
    and not text.has('\r')
}

// Returns none if it's too long.
pub fn title_for(typed: Str) -> Title? {
  trimmed = unicode.trim(typed)
  Title.of(if trimmed.is_empty() { "Untitled" } else { trimmed })
}

// Whether the picture can be reached within the limits, and takes from 1 to 14 cracks.
pub spec fn can_be_made(skeleton: Skeleton, picture: [Int], start: [Int]) -> Bool {
  start != picture and not skeleton.takes_at_least(start, picture, 15)
}

// Returns none if no player could have made it.
pub fn puzzle_between(skeleton: Skeleton, picture: [Int], start: [Int]) -> Puzzle? {
  claim (result is not none) == can_be_made(skeleton, picture, start)
  claim if result is some(puzzle) {
    puzzle.skeleton == skeleton and puzzle.picture == picture and puzzle.start == start
  }

  claim if result is some(puzzle) { puzzle.has_true_par() and 1 <= puzzle.par() <= 14 }

  if start == picture or not skeleton.fits(start) { return none }
  (try Puzzle.unsearched(skeleton, picture, [])).starting_at(start, max_par)
}

pub fn stretch_for(creature: Creature, title: Title, puzzle: Puzzle) -> Stretch {
  proved require puzzle.has_true_par() and 1 <= puzzle.par() <= 14

  Stretch {
    creature,
    kind: :own,
    title,
    advice: "These kinks were made by hand. Help {creature.name} match the picture.",
    puzzle,
  }
}

// Both kinds of id begin with this, which tells them from set stretches' ids and from the other
// keys that the browser has.
pub const id_prefix = "own"

// A stretch with no stiff joint keeps the id under which players already have its stars and round.
const usual_prefix = "{id_prefix}/"
const stiff_prefix = "{id_prefix}-stiff/"

type Identity = (Species, List<Int>, List<Int>)
type StiffIdentity = (Identity, List<Int>)

// The same creature, limits, picture and start make the same own stretch, whatever it's called.
pub fn id_for(species: Species, puzzle: Puzzle) -> Text {
  // All four can be read back from it, so no other own stretch has this id.
  claim result.starts_with(id_prefix)
  claim if puzzle.skeleton.limits == series.creature_of(species).anatomy.limits() {
    result.starts_with(usual_prefix)
      and json.try_decode<Identity>(result[usual_prefix.size..])
        == (species, puzzle.picture, puzzle.start)
  } else {
    result.starts_with(stiff_prefix)
      and json.try_decode<StiffIdentity>(result[stiff_prefix.size..])
        == ((species, puzzle.picture, puzzle.start), puzzle.skeleton.limits)
  }

  identity: Identity = (species, copy puzzle.picture, copy puzzle.start)
  limits = stiff.limits_to_keep(series.creature_of(species).anatomy, puzzle.skeleton)
    else return usual_prefix + json.encode(identity)
  stiff_identity: StiffIdentity = (identity, limits)
  stiff_prefix + json.encode(stiff_identity)
}

// So a stretch is never taken for one with other limits, whose save it would open or replace.
pub proof fn other_limits_give_another_id(species: Species, one: Puzzle, other: Puzzle) {
  claim if id_for(species, one) == id_for(species, other) {
    one.skeleton.limits == other.skeleton.limits
  }
}
