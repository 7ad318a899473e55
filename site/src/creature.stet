import json { Json }
import ./anatomy { Anatomy }

pub table Species | noun: Str {
  hatchling       | "hatchling"
  serpent         | "sea serpent"
  fox             | "kitsune"
  hydra           | "hydra"
  firebird        | "firebird"
  dragon          | "dragon"
}

pub Species is Json

// What a set stretch is made from. `tangle` is the cracks that kink the picture up overnight. The
// build checks that no shorter way leads back, since its length is the par.
pub data Recipe { title: Text, advice: Text, picture: List<Int>, tangle: List<Int> }

pub data Creature { species: Species, name: Text, anatomy: Anatomy, recipes: List<Recipe> }

pub fn Creature.full_name(self) -> Text { "{@name} the {@species.noun}" }
