import ./levels

test "from each start, following the hints counts down to the stretch in par" {
  var game = Game(levels.all[each(0..levels.all.size)].puzzle)
  for left in reverse 1..=game.puzzle.par() {
    hint = Hint.for_game(game) else panic("there's no hint")
    expect hint.cracks_left == left
    expect game.crack(hint.joint) == :cracked
  }

  expect game.is_solved() and Hint.for_game(game) is none
}

test "hints lead home from anywhere, even when the search gives up" (pick: u8, wander: List<u8>) {
  var game = Game(levels.all[Int(pick) % levels.all.size].puzzle)
  for joint in wander { _ = game.crack(Int(joint) % game.pose.size) }
  for _ in 0..wander.size + game.puzzle.par() {
    hint = Hint.for_game(game, max_cracks: 4) else break
    expect game.crack(hint.joint) is :cracked | :taken_back
  }

  expect game.is_solved()
}
