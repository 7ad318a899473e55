import random

const church_mouse =
  `{"creature":"hatchling","title":"Church mouse","picture":[1,1,1],"start":[-2,1,3]}`

test "a link holds the creature, the title, the picture and the start, and nothing else" {
  level = read(codec.base64_url(church_mouse)) else panic("the link was refused")
  expect level.creature.name == "Pip" and level.title == "Church mouse" and level.puzzle.par() == 2
  expect level.puzzle.stretch == [1, 1, 1] and level.puzzle.start == [-2, 1, 3]
  expect code_for(level) == codec.base64_url(church_mouse)
}

test "a link that's cut short anywhere is refused" {
  code = codec.base64_url(church_mouse)
  for size in 0..code.size { expect read(code[..size]) is none }
}

test "a link is refused if its title or a bend is one that nobody could have made" {
  (part, altered) = each(
    ("Church mouse", ""),
    ("Church mouse", " Church mouse"),
    ("Church mouse", `Church\nmouse`),
    ("Church mouse", "W".repeat(31)),
    ("[1,1,1]", "[1,1,-9223372036854775808]"),
    ("[-2,1,3]", "[-2,1,-9223372036854775808]"),
    ("[-2,1,3]", "[-2,1,3.5]"),
    ("[-2,1,3]", "[-2,1,3,0]"),
    ("hatchling", "dragon"),
  )
  expect read(codec.base64_url(church_mouse.replace(part, altered))) is none
}

test "any random kinks can be sent, under their picture's title" (seed: u32, pick: u8) {
  var rng = random.new(seed)
  dealt = levels.restless_night(levels.creatures[Int(pick) % levels.creatures.size], edit rng)
  got = read(code_for(dealt)) else panic("the link was refused")
  expect got.creature == dealt.creature and got.title == dealt.title and got.puzzle == dealt.puzzle
}

test "every set stretch's title and longest deal fit a link" {
  for level in levels.all {
    expect own.is_title(level.title) and level.puzzle.par() + 2 <= own.max_par
  }
}
