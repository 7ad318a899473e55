// Three joints in a row, on which to learn the rules.
import ../anatomy { Anatomy, Joint, Limb }
import ../creature { Creature, Recipe }
import ../point { Point }

const body = Anatomy {
  joints: [
    Joint { name: "Belly", limit: 4, rest: Point(0.0, 0.0), girth: 52.0 },
    Joint { name: "Neck", limit: 3, rest: Point(16.0, -92.0), girth: 31.0 },
    Joint { name: "Tail", limit: 3, rest: Point(-102.0, 14.0), girth: 22.0 },
  ],
  limbs: [
    Limb { part: :neck, joints: [0, 1], tip: Point(34.0, -168.0), swing: -16.0 },
    Limb { part: :tail, joints: [0, 2], tip: Point(-188.0, 8.0), swing: 16.0 },
  ],
}

const recipes: List<Recipe> = [
  Recipe {
    title: "Chin Up",
    advice: "Help Pip match the picture. Start by pressing the neck: its sign flips, and the belly gets its old bend.",
    picture: [0, 2, 2],
    tangle: [1],
  },
  Recipe {
    title: "Little Crescent",
    advice: "Each paper tag is the bend that a joint wants. Crack the minuses, and chase the kink out.",
    picture: [1, 1, 1],
    tangle: [0, 1, 2],
  },
  Recipe {
    title: "Tail to the Sky",
    advice: "The notches in a joint’s ring are its limit. A crack that would bend it further is refused.",
    picture: [-1, 2, 3],
    tangle: [1, 2, 0, 1],
  },
  Recipe {
    title: "First Bow",
    advice: "A joint that’s already right may have to go wrong for a while.",
    picture: [-2, -1, 1],
    tangle: [1, 0, 2, 0, 1],
  },
]

pub const pip = Creature { species: :hatchling, name: "Pip", anatomy: body, recipes }
