// Three necks on one chest.
import ../anatomy { Anatomy, Joint, Limb }
import ../creature { Creature, Recipe }
import ../point { Point }

const body = Anatomy {
  joints: [
    Joint { name: "Hips", limit: 4, rest: Point(0.0, 0.0), girth: 54.0 },
    Joint { name: "Chest", limit: 5, rest: Point(18.0, -96.0), girth: 46.0 },
    Joint { name: "Middle neck", limit: 4, rest: Point(18.0, -204.0), girth: 24.0 },
    Joint { name: "Middle nape", limit: 3, rest: Point(14.0, -296.0), girth: 20.0 },
    Joint { name: "Left neck", limit: 4, rest: Point(-92.0, -136.0), girth: 22.0 },
    Joint { name: "Left nape", limit: 3, rest: Point(-174.0, -182.0), girth: 20.0 },
    Joint { name: "Right neck", limit: 4, rest: Point(128.0, -136.0), girth: 22.0 },
    Joint { name: "Right nape", limit: 3, rest: Point(210.0, -182.0), girth: 20.0 },
    Joint { name: "Tail", limit: 3, rest: Point(-112.0, 40.0), girth: 25.0 },
  ],
  limbs: [
    Limb { part: :neck, joints: [0, 1, 2, 3], tip: Point(24.0, -374.0), swing: -11.0 },
    Limb { part: :tail, joints: [0, 8], tip: Point(-232.0, 44.0), swing: 14.0 },
    Limb { part: :neck, joints: [1, 4, 5], tip: Point(-232.0, -236.0), swing: 12.0 },
    Limb { part: :neck, joints: [1, 6, 7], tip: Point(268.0, -236.0), swing: -12.0 },
  ],
}

const recipes: List<Recipe> = [
  Recipe {
    title: "Good Morning, All",
    advice: "Three heads, and three opinions. Settle one neck at a time.",
    picture: [-1, 1, 1, -1, 1, -1, 1, -1, 2],
    tangle: [8, 0, 1, 2, 6],
  },
  Recipe {
    title: "Candelabra",
    advice: "Joints that don’t adjoin can be cracked in either order, and end up the same.",
    picture: [1, -1, -1, 1, 2, 1, 2, 1, 1],
    tangle: [3, 4, 1, 0, 7, 6, 7],
  },
  Recipe {
    title: "Looking for Breakfast",
    advice: "A straight joint can’t be cracked. Pass it some bend first.",
    picture: [-1, 1, -1, -2, -1, -2, -1, -2, 3],
    tangle: [2, 3, 4, 1, 0, 2, 7, 8],
  },
  Recipe {
    title: "Dawn Chorus",
    advice: "For two neighbors, A, B, A ends where B, A, B does. If one way is refused, try the other.",
    picture: [1, -1, -1, 3, -1, 3, -1, 3, 2],
    tangle: [1, 2, 1, 4, 6, 8, 1, 2, 4, 6],
  },
]

pub const tristan = Creature { species: :hydra, name: "Tristan", anatomy: body, recipes }
