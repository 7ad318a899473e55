import ./model

test "each stretch is reached by undoing its tangle, and by nothing shorter" {
  puzzle = all[each(0..all.size)].puzzle
  expect puzzle.par() > 0
  expect model.play(puzzle.skeleton, puzzle.start, puzzle.tangle.reversed()) == puzzle.stretch
  expect model.fewest_cracks(puzzle.skeleton, puzzle.start, puzzle.stretch) == puzzle.par()
}

test "each skeleton is a tree, whose limbs each grow from a joint that's already placed" {
  for creature in creatures {
    var placed: List<Int> = [0]
    for limb in creature.anatomy.limbs {
      expect placed.has(limb.joints[0])
      placed.extend(limb.joints[1..])
    }

    expect placed.sorted() == List.filled_by(creature.anatomy.joints.size, i => i)
  }
}
