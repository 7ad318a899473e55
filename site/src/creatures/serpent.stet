// One long spine, which ends in two flukes.
import ../anatomy { Anatomy, Joint, Limb }
import ../creature { Creature, Recipe }
import ../point { Point }

const body = Anatomy {
  joints: [
    Joint { name: "Belly", limit: 4, rest: Point(0.0, 56.0), girth: 40.0 },
    Joint { name: "Chest", limit: 4, rest: Point(88.0, -14.0), girth: 35.0 },
    Joint { name: "Neck", limit: 3, rest: Point(100.0, -124.0), girth: 26.0 },
    Joint { name: "Fork", limit: 4, rest: Point(-124.0, 26.0), girth: 26.0 },
    Joint { name: "Upper fluke", limit: 3, rest: Point(-186.0, -56.0), girth: 14.0 },
    Joint { name: "Lower fluke", limit: 3, rest: Point(-226.0, 34.0), girth: 14.0 },
  ],
  limbs: [
    Limb { part: :neck, joints: [0, 1, 2], tip: Point(108.0, -226.0), swing: -14.0 },
    Limb { part: :tail, joints: [0, 3, 4], tip: Point(-226.0, -112.0), swing: 13.0 },
    Limb { part: :tail, joints: [3, 5], tip: Point(-294.0, 36.0), swing: 13.0 },
  ],
}

const recipes: List<Recipe> = [
  Recipe {
    title: "Rising Wave",
    advice: "The fork has three neighbors, and each of them gets its whole bend.",
    picture: [1, 1, 1, 1, 1, 1],
    tangle: [0, 2, 1, 3],
  },
  Recipe {
    title: "Swan Neck",
    advice: "A joint at the end of a limb has one neighbor, so it’s the gentlest to crack.",
    picture: [1, 3, -2, 1, 1, -1],
    tangle: [2, 3, 4, 3, 0],
  },
  Recipe {
    title: "Fluke Salute",
    advice: "If a crack is refused, ease the marked joint first, and then try again.",
    picture: [1, -1, 1, 3, 1, -1],
    tangle: [5, 3, 0, 1, 2, 5],
  },
  Recipe {
    title: "Deep Dive",
    advice: "Try it backward. Which crack could be the last one before the picture?",
    picture: [-1, -1, -2, 1, 1, -2],
    tangle: [0, 2, 1, 0, 2, 1, 4, 5],
  },
]

pub const nerissa = Creature { species: :serpent, name: "Nerissa", anatomy: body, recipes }
