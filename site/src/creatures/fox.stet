// Three tails, which all pull on the same hips.
import ../anatomy { Anatomy, Joint, Limb }
import ../creature { Creature, Recipe }
import ../point { Point }

const body = Anatomy {
  joints: [
    Joint { name: "Hips", limit: 5, rest: Point(-30.0, 36.0), girth: 44.0 },
    Joint { name: "Chest", limit: 4, rest: Point(46.0, -46.0), girth: 39.0 },
    Joint { name: "Neck", limit: 3, rest: Point(62.0, -134.0), girth: 27.0 },
    Joint { name: "Low tail", limit: 3, rest: Point(-166.0, 56.0), girth: 30.0 },
    Joint { name: "Middle tail", limit: 3, rest: Point(-150.0, -40.0), girth: 30.0 },
    Joint { name: "High tail", limit: 3, rest: Point(-82.0, -102.0), girth: 30.0 },
  ],
  limbs: [
    Limb { part: :neck, joints: [0, 1, 2], tip: Point(68.0, -202.0), swing: -12.0 },
    Limb { part: :brush, joints: [0, 3], tip: Point(-296.0, 62.0), swing: 12.0 },
    Limb { part: :brush, joints: [0, 4], tip: Point(-260.0, -110.0), swing: 12.0 },
    Limb { part: :brush, joints: [0, 5], tip: Point(-136.0, -222.0), swing: 12.0 },
  ],
}

const recipes: List<Recipe> = [
  Recipe {
    title: "Three Brushes",
    advice: "Every bend in this picture is a plus, so only crack minuses.",
    picture: [1, 1, 1, 1, 1, 1],
    tangle: [2, 5, 0, 1, 2],
  },
  Recipe {
    title: "Downward Fox",
    advice: "Every bend in this picture is a minus. What does that suggest?",
    picture: [-1, -1, -1, -1, -1, -1],
    tangle: [0, 2, 3, 0, 4, 5],
  },
  Recipe {
    title: "Open Fan",
    advice: "The tails don’t touch each other. All that passes between them goes through the hips.",
    picture: [-1, 1, 1, -2, 1, 2],
    tangle: [2, 5, 0, 1, 2, 4, 0],
  },
  Recipe {
    title: "Moon Howl",
    advice: "Cracking the hips moves five joints at once, so get the tails ready first.",
    picture: [-2, 1, 3, 1, 2, -1],
    tangle: [0, 1, 5, 0, 1, 3, 4, 0, 5],
  },
]

pub const momiji = Creature { species: :fox, name: "Momiji", anatomy: body, recipes }
