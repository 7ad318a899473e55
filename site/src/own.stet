// Which stretches a player can make. A link and a save are held to the same rules.
import unicode
import ./creature { Creature }
import ./levels { Level }
import ./puzzle { Puzzle }
import ./skeleton { Skeleton }

pub const max_par = 14
pub const max_title_length = 30

// One character can carry any number of accents. The longest emoji has 35 bytes.
const max_title_bytes = max_title_length * 40

pub type Title = Text where is_title(it)

// A text field has one line.
pub fn is_title(text: Str) -> Bool {
  1 <= text.size <= max_title_bytes
    and unicode.grapheme_count(text) <= max_title_length
    and unicode.trim(text) == text
    and not text.has('\n')
    and not text.has('\r')
}

// Returns none if it's too long.
pub fn title_for(typed: Str) -> Title? {
  trimmed = unicode.trim(typed)
  Title.of(if trimmed.is_empty() { "Untitled" } else { trimmed })
}

// Whether the picture can be reached within the limits, and takes from 1 to 14 cracks.
pub spec fn can_be_made(skeleton: Skeleton, picture: [Int], start: [Int]) -> Bool {
  start != picture and not skeleton.takes_at_least(start, picture, 15)
}

// Returns none if no player could have made it.
pub fn puzzle_between(skeleton: Skeleton, picture: [Int], start: [Int]) -> Puzzle? {
  claim (result is not none) == can_be_made(skeleton, picture, start)
  claim if result is some(puzzle) {
    puzzle.skeleton == skeleton and puzzle.picture == picture and puzzle.start == start
  }

  claim if result is some(puzzle) { puzzle.has_true_par() and 1 <= puzzle.par() <= 14 }

  if start == picture or not skeleton.fits(start) { return none }
  (try Puzzle.unsearched(skeleton, picture, [])).starting_at(start, max_par)
}

pub fn level_for(creature: Creature, title: Title, puzzle: Puzzle) -> Level {
  proved require puzzle.has_true_par() and 1 <= puzzle.par() <= 14

  Level {
    creature,
    kind: :own,
    title,
    advice: "These kinks were made by hand. Help {creature.name} match the picture.",
    puzzle,
  }
}
