import ./model
import ./series

test "from each start, following the hints counts down to the picture in par" {
  var game = Game(series.all[each(0..series.all.size)].puzzle)
  for left in reverse 1..=game.puzzle.par() {
    hint = Hint.for_game(game) else panic("there's no hint")
    expect hint.cracks_left == left
    expect game.crack(hint.joint) == :cracked
  }

  expect game.is_solved() and Hint.for_game(game) is none
}

test "hints lead home from anywhere, even when the search gives up" (pick: u8, wander: List<u8>) {
  var game = Game(series.all[Int(pick) % series.all.size].puzzle)
  for joint in wander { _ = game.crack(Int(joint) % game.pose.size) }
  for _ in 0..wander.size + game.puzzle.par() {
    hint = Hint.within(game, 4) else break
    expect game.crack(hint.joint) is :cracked | :taken_back
  }

  expect game.is_solved()
}

test "a hint sees the picture from 14 cracks off, and from 15 it leads back" {
  puzzle = (series.with_id("fox-4") else panic("Moon Howl is missing")).puzzle
  var game = Game(puzzle)
  for joint in [4, 3, 2, 1, 0] { expect game.crack(joint) == :cracked }
  expect model.fewest_cracks(puzzle.skeleton, game.pose, puzzle.picture) == 14
  expect Hint.for_game(game)?.cracks_left == 14
  expect game.crack(5) == :cracked
  expect model.fewest_cracks(puzzle.skeleton, game.pose, puzzle.picture) == 15
  expect Hint.for_game(game) == Hint { joint: 5, cracks_left: none }
}
