const chain = Skeleton { limits: [3, 3, 2], bones: [(0, 1), (1, 2)] }

test "a puzzle starts where its tangle leaves the picture" {
  puzzle = Puzzle.tangled(chain, [1, 1, 1], [0, 2, 1]) else panic("the tangle was refused")
  expect puzzle.start == [2, -3, 2] and puzzle.par() == 3
}

test "no puzzle is made from a picture or a tangle that doesn't fit the skeleton" {
  expect Puzzle.tangled(chain, [1, 1, 3], []) is none
  expect Puzzle.tangled(chain, [1, 1], []) is none
  expect Puzzle.tangled(chain, [1, 1, 1], [3]) is none

  // This one would end within the limits, but passes through a bend of 3 at the last joint.
  expect Puzzle.tangled(chain, [1, 1, 1], [0, 1, 1]) is none
}

test "no puzzle is made from a tangle that has a shorter way back" {
  expect Puzzle.tangled(chain, [1, 1, 1], [0, 0]) is none

  // The two ends don't adjoin, so this is the same as cracking joint 2 alone.
  expect Puzzle.tangled(chain, [1, 1, 1], [0, 2, 0]) is none
  expect Puzzle.tangled(chain, [1, 1, 1], [2])?.par() == 1
}
