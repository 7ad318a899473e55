import random
import ./dealing

const church_mouse =
  `{"creature":"hatchling","title":"Church mouse","picture":[1,1,1],"start":[-2,1,3]}`

test "a link holds the creature, the title, the picture and the start, and nothing else" {
  stretch = read(codec.base64_url(church_mouse)) else panic("the link was refused")
  expect stretch.creature.name == "Pip"
    and stretch.title == "Church mouse"
    and stretch.puzzle.par() == 2
  expect stretch.puzzle.picture == [1, 1, 1] and stretch.puzzle.start == [-2, 1, 3]
  expect code_for(stretch) == codec.base64_url(church_mouse)
}

test "a link that's cut short anywhere is refused" {
  code = codec.base64_url(church_mouse)
  for size in 0..code.size { expect read(code[..size]) is none }
}

test "a link is refused if its title or a bend is one that nobody could have made" {
  (part, altered) = each(
    ("Church mouse", ""),
    ("Church mouse", " Church mouse"),
    ("Church mouse", `Church\nmouse`),
    ("Church mouse", "W".repeat(31)),
    ("[1,1,1]", "[1,1,-9223372036854775808]"),
    ("[-2,1,3]", "[-2,1,-9223372036854775808]"),
    ("[-2,1,3]", "[-2,1,3.5]"),
    ("[-2,1,3]", "[-2,1,3,0]"),
    ("hatchling", "dragon"),
  )
  expect read(codec.base64_url(church_mouse.replace(part, altered))) is none
}

test "any random kinks can be sent, under their picture's title" (seed: u32, pick: u8) {
  var rng = random.new(seed)
  dealt = dealing.deal_for(series.creatures[Int(pick) % series.creatures.size], edit rng)
  got = read(code_for(dealt)) else panic("the link was refused")
  expect got.creature == dealt.creature and got.title == dealt.title and got.puzzle == dealt.puzzle
}

test "every set stretch's title and longest deal fit a link" {
  for stretch in series.all {
    expect own.is_title(stretch.title) and stretch.puzzle.par() + 2 <= own.max_par
  }
}

const sore_belly = `{"creature":"hatchling","title":"Sore belly","limits":[2,3,3],"picture":[-2,-1,0],"start":[0,-2,3]}`

test "a link holds the limits if a joint is stiff, and its par goes by them" {
  code = codec.base64_url(sore_belly)
  stretch = read(code) else panic("the link was refused")
  expect stretch.puzzle.skeleton.limits == [2, 3, 3] and stretch.puzzle.par() == 5
  expect code_for(stretch) == code and stretch.creature.anatomy.limits() == [4, 3, 3]
  for size in 0..code.size { expect read(code[..size]) is none }
}

test "a link that spells out the usual limits is the stretch that has no stiff joint" {
  stretch = read(codec.base64_url(sore_belly.replace("[2,3,3]", "[4,3,3]")))
    else panic("the link was refused")
  expect stretch.puzzle.par() == 3 and stretch.id() == `own/["hatchling",[-2,-1,0],[0,-2,3]]`
}

test "a link is refused if nobody could have saved it with its limits" {
  limits = each(
    "[5,3,3]",
    "[2,3,4]",
    "[1,3,3]",  // The picture is beyond it.
    "[2,3,2]",  // The start is.
    "[2,2,3]",  // Every way between them is.
    "[2,3]",
    "[2,3,3,3]",
    "[]",
    "[-9223372036854775808,3,3]",
  )
  expect read(codec.base64_url(sore_belly.replace("[2,3,3]", limits))) is none
}
