// It starts at [-1, 2, 1], and is one crack of joint 0 from its picture.
fn new_game() -> Game {
  chain = Skeleton { limits: [3, 3, 2], bones: [(0, 1), (1, 2)] }
  Game(Puzzle.tangled(chain, [1, 1, 1], [0]) else panic("the tangle was refused"))
}

test "the game is solved when every bend matches the picture" {
  var game = new_game()
  expect not game.is_solved()
  expect game.crack(0) == :cracked
  expect game.is_solved() and game.cracks == [0]
}

test "a refused crack names the joint that would break, and costs nothing" {
  var game = new_game()
  expect game.crack(1) == :refused([2])
  expect game.pose == [-1, 2, 1] and game.cracks.is_empty()
}

test "cracking the same joint again takes the crack back" {
  var game = new_game()
  expect game.crack(2) == :cracked
  expect game.pose == [-1, 3, -1]
  expect game.crack(2) == :taken_back
  expect game.pose == [-1, 2, 1] and game.cracks.is_empty()
}

test "a straight joint doesn't count as a crack" {
  pair = Skeleton { limits: [2, 2], bones: [(0, 1)] }
  var game = Game(Puzzle.tangled(pair, [0, 1], []) else panic("the tangle was refused"))
  expect game.crack(0) == :straight
  expect game.cracks.is_empty()
}

test "after any play, cracking the latest joint again and again leads back to the start" (
  picks: List<u8>,
) {
  var game = new_game()
  for pick in picks { _ = game.crack(Int(pick) % 3) }
  while game.cracks.last() is some(joint) { expect game.crack(joint) == :taken_back }
  expect game.pose == [-1, 2, 1]
}
