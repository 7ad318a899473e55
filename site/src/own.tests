import ./model

const pip = Skeleton { limits: [4, 3, 3], bones: [(0, 1), (0, 2)] }

expect title_for("   ") == "Untitled" and title_for("\u{a0}\u{3000}") == "Untitled"
expect title_for("  Church  mouse ") == "Church  mouse"

test "a title has up to 30 characters once trimmed, however many bytes they take" {
  character = each("W", "ë", "e\u{308}", "🐉", "👩🏽‍❤️‍💋‍👨🏿")
  expect title_for(" {character.repeat(30)} ") == character.repeat(30)
  expect title_for(character.repeat(31)) is none
}

expect title_for("e" + "\u{308}".repeat(10_000)) is none

test "par is the fewest cracks within the limits, though a way beyond them is shorter" {
  expect puzzle_between(pip, [-3, -1, 1], [3, 1, -1])?.par() == 6
  loose = Skeleton { ..pip, limits: [99, 99, 99] }
  expect puzzle_between(loose, [-3, -1, 1], [3, 1, -1])?.par() == 4
}

test "from any of Pip's poses and those just beyond, a plain search agrees on what can be made" {
  picture: List<Int> = each([1, 1, 1], [0, 0, 0], [-4, -3, -3], [-3, -1, 1], [1, -4, 1])
  for belly in -5..=5 {
    for neck in -4..=4 {
      for tail in -4..=4 {
        start = [belly, neck, tail]
        is_within = belly.abs() <= 4 and neck.abs() <= 3 and tail.abs() <= 3
        fewest = if is_within { model.fewest_cracks(pip, start, picture) else 0 } else { 0 }
        expect (puzzle_between(pip, picture, start)?.par() else 0) == fewest
      }
    }
  }
}
