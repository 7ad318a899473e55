// A puzzle as a player meets it, with its creature and its title.
import ./creature { Creature }
import ./own
import ./puzzle { Puzzle }

// `number` counts a creature's set stretches from 1. A deal has the picture of the set stretch that
// it names. An own stretch was made by a player.
pub type Kind = set(number: Int) | deal(original_id: Text) | own

pub data Stretch { creature: Creature, kind: Kind, title: Text, advice: Text, puzzle: Puzzle }

// Progress is saved under this id. A deal has none, and so keeps no stars.
pub fn Stretch.id(self) -> Text? {
  match @kind {
    :set(number) => "{@creature.species.name}-{number}"
    :deal(_) => none
    :own => own.id_for(@creature.species, @puzzle)
  }
}
