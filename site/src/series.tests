import ./model

test "each stretch is reached by undoing its tangle, and by nothing shorter" {
  puzzle = all[each(0..all.size)].puzzle
  expect puzzle.par() > 0
  expect model.play(puzzle.skeleton, puzzle.start, puzzle.tangle.reversed()) == puzzle.picture
  expect model.fewest_cracks(puzzle.skeleton, puzzle.start, puzzle.picture) == puzzle.par()
}

test "each skeleton is a tree, whose limbs each grow from a joint that's already placed" {
  for creature in creatures {
    var placed: List<Int> = [0]
    for limb in creature.anatomy.limbs {
      expect placed.has(limb.joints[0])
      placed.extend(limb.joints[1..])
    }

    expect placed.sorted() == List.filled_by(creature.anatomy.joints.size, i => i)
  }
}

test "no two creatures branch in the same way" {
  branchings = creatures.map(creature => {
    skeleton = creature.anatomy.skeleton()
    List
      .filled_by(
        skeleton.size(),
        joint => skeleton.bones.count(((a, b)) => a == joint or b == joint),
      )
      .sorted()
  })

  expect Set.of(branchings).size == 6
}

test "no advice quotes a bend, since it stays up as the bends change" {
  quoting = all.filter(stretch => stretch.advice.bytes.any(byte => byte.is_digit()))
  expect quoting.map(stretch => stretch.title) == []
}

// The advice for these stretches says to crack only the joints whose sign is wrong.
test "where a picture's bends all have one sign, par is made by cracking only the other" {
  for stretch in all {
    puzzle = stretch.puzzle
    sign = puzzle.picture[0]
    if not puzzle.picture.all(bend => bend * sign > 0) { continue }
    var pose = copy puzzle.start
    for joint in puzzle.tangle.reversed() {
      expect pose[joint] * sign < 0
      pose = puzzle.skeleton.cracked(pose, joint)
    }
  }
}
