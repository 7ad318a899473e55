// The series of creatures and their stretches, in the order in which they're played.
import json
import random { Rng }
import ./creature { Creature, Species }
import ./creatures/dragon
import ./creatures/firebird
import ./creatures/fox
import ./creatures/hatchling
import ./creatures/hydra
import ./creatures/serpent
import ./puzzle { Puzzle }
import ./restless { retangled }
import ./stiff

pub const creatures: List<Creature> = [
  hatchling.pip,
  serpent.nerissa,
  fox.momiji,
  hydra.tristan,
  firebird.cinder,
  dragon.aurelia,
]

pub fn creature_of(species: Species) -> Creature {
  claim result.species == species

  creatures.first_where(creature => creature.species == species) else panic("a species is missing")
}

// `number` counts a creature's set stretches from 1. An own stretch was made by a player.
pub type Kind = set(number: Int) | random | own

pub data Level { creature: Creature, kind: Kind, title: Text, advice: Text, puzzle: Puzzle }

// Progress is saved under this id. Random kinks have none, and so keep no stars.
pub fn Level.id(self) -> Text? {
  match @kind {
    :set(number) => "{@creature.species.name}-{number}"
    :random => none
    :own => own_id(@creature.species, @puzzle)
  }
}

pub const own_prefix = "own"

// A stretch with no stiff joint keeps the id under which players already have its stars and round.
const usual_prefix = "own/"
const stiff_prefix = "own-stiff/"

type Identity = (Species, List<Int>, List<Int>)
type StiffIdentity = (Identity, List<Int>)

// The same creature, limits, picture and start make the same own stretch, whatever it's called.
pub fn own_id(species: Species, puzzle: Puzzle) -> Text {
  // All four can be read back from it, so no other own stretch has this id.
  claim result.starts_with(own_prefix)
  claim if puzzle.skeleton.limits == creature_of(species).anatomy.limits() {
    result.starts_with(usual_prefix)
      and json.try_decode<Identity>(result[usual_prefix.size..])
        == (species, puzzle.picture, puzzle.start)
  } else {
    result.starts_with(stiff_prefix)
      and json.try_decode<StiffIdentity>(result[stiff_prefix.size..])
        == ((species, puzzle.picture, puzzle.start), puzzle.skeleton.limits)
  }

  identity: Identity = (species, copy puzzle.picture, copy puzzle.start)
  limits = stiff.limits_to_keep(creature_of(species).anatomy, puzzle.skeleton)
    else return usual_prefix + json.encode(identity)
  stiff_identity: StiffIdentity = (identity, limits)
  stiff_prefix + json.encode(stiff_identity)
}

// So a stretch is never taken for one with other limits, whose save it would open or replace.
pub proof fn other_limits_give_another_id(species: Species, one: Puzzle, other: Puzzle) {
  claim if own_id(species, one) == own_id(species, other) {
    one.skeleton.limits == other.skeleton.limits
  }
}

// This is worked out by the build, which fails if any stretch is out of reach or can be done under
// par. Stet notes that the searches make it slow, but they take about half a second.
pub const all: List<Level> = creatures.flat_map(levels_of)

fn levels_of(creature: Creature) -> List<Level> {
  claim every level in result { level.puzzle.has_true_par() }
  claim every level in result { level.puzzle.skeleton == creature.anatomy.skeleton() }

  List.filled_by(creature.recipes.size, i => {
    recipe = creature.recipes[i]
    puzzle = Puzzle.tangled(creature.anatomy.skeleton(), recipe.picture, recipe.tangle)
      else panic("the tangle of {recipe.title} breaks a limit, or has a shorter way back")
    Level { creature, kind: :set(i + 1), title: recipe.title, advice: recipe.advice, puzzle }
  })
}

pub fn of(creature: Creature) -> List<Level> {
  all.filter(level => level.creature.species == creature.species)
}

pub fn with_id(id: Str) -> Level? { all.first_where(level => level.id() == id) }

pub fn after(level: Level) -> Level? {
  position = try all.find_where(other => other.id() == level.id())
  all.get(position + 1)
}

pub fn restless_night(creature: Creature, edit rng: Rng) -> Level {
  claim result.puzzle.has_true_par() and result.id() is none

  choices = of(creature)
  original = choices[rng.below(choices.size)]
  original.with_kinks(retangled(original.puzzle, edit rng))
}

// Random kinks that lead to this set stretch's picture.
pub fn Level.with_kinks(self, puzzle: Puzzle) -> Level {
  Level {
    ..self,
    kind: :random,
    advice: "{@creature.name} tossed and turned all night. These kinks are random, and just for fun.",
    puzzle,
  }
}

// The id of the set stretch that has this level's picture.
pub fn Level.picture_id(self) -> Text? {
  (try of(@creature).first_where(level => level.title == @title)).id()
}
