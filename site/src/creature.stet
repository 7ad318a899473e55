import json { Json }
import ./anatomy { Anatomy }

pub table Species | noun: Str {
  hatchling       | "hatchling"
  serpent         | "sea serpent"
  fox             | "kitsune"
  hydra           | "hydra"
  firebird        | "firebird"
  dragon          | "dragon"
}

pub Species is Json

// `tangle` is the cracks that kink the pose up overnight. The build checks that no shorter way
// leads back, since its length is the par.
pub data Stretch { title: Text, advice: Text, pose: List<Int>, tangle: List<Int> }

pub data Creature { species: Species, name: Text, anatomy: Anatomy, stretches: List<Stretch> }

pub fn Creature.full_name(self) -> Text { "{@name} the {@species.noun}" }
