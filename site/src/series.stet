// The series of creatures and their set stretches, in the order in which they're played.
import ./creature { Creature, Species }
import ./creatures/dragon
import ./creatures/firebird
import ./creatures/fox
import ./creatures/hatchling
import ./creatures/hydra
import ./creatures/serpent
import ./puzzle { Puzzle }
import ./stretch { Stretch }

pub const creatures: List<Creature> = [
  hatchling.pip,
  serpent.nerissa,
  fox.momiji,
  hydra.tristan,
  firebird.cinder,
  dragon.aurelia,
]

pub fn creature_of(species: Species) -> Creature {
  claim result.species == species

  creatures.first_where(creature => creature.species == species) else panic("a species is missing")
}

// This is worked out by the build, which fails if any stretch is out of reach or can be done under
// par. Stet notes that the searches make it slow, but they take about half a second.
pub const all: List<Stretch> = creatures.flat_map(stretches_of)

fn stretches_of(creature: Creature) -> List<Stretch> {
  claim every stretch in result { stretch.puzzle.has_true_par() }
  claim every stretch in result { stretch.puzzle.skeleton == creature.anatomy.skeleton() }

  List.filled_by(creature.recipes.size, i => {
    recipe = creature.recipes[i]
    puzzle = Puzzle.tangled(creature.anatomy.skeleton(), recipe.picture, recipe.tangle)
      else panic("the tangle of {recipe.title} breaks a limit, or has a shorter way back")
    Stretch { creature, kind: :set(i + 1), title: recipe.title, advice: recipe.advice, puzzle }
  })
}

pub fn of(creature: Creature) -> List<Stretch> {
  all.filter(stretch => stretch.creature.species == creature.species)
}

pub fn with_id(id: Str) -> Stretch? { all.first_where(stretch => stretch.id() == id) }

pub fn after(stretch: Stretch) -> Stretch? {
  position = try all.find_where(other => other.id() == stretch.id())
  all.get(position + 1)
}
