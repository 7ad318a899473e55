// The series of creatures and their stretches, in the order in which they're played.
import ./creature { Creature, Stretch }
import ./creatures/dragon
import ./creatures/firebird
import ./creatures/fox
import ./creatures/hatchling
import ./creatures/hydra
import ./creatures/serpent
import ./puzzle { Puzzle }

pub const creatures: List<Creature> = [
  hatchling.pip,
  serpent.nerissa,
  fox.momiji,
  hydra.tristan,
  firebird.cinder,
  dragon.aurelia,
]

pub data Level { creature: Creature, title: Text, advice: Text, puzzle: Puzzle }

// This is worked out by the build, which fails if any stretch is out of reach.
pub const all: List<Level> =
  creatures.flat_map(creature => creature.stretches.map(stretch => level_for(creature, stretch)))

fn level_for(creature: Creature, stretch: Stretch) -> Level {
  puzzle = Puzzle.tangled(creature.anatomy.skeleton(), stretch.pose, stretch.tangle)
    else panic("the tangle of {stretch.title} breaks a limit")
  Level { creature, title: stretch.title, advice: stretch.advice, puzzle }
}
