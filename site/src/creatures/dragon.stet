// A long neck, two wings and a forked tail.
import ../anatomy { Anatomy, Joint, Limb }
import ../creature { Creature, Recipe }
import ../point { Point }

const body = Anatomy {
  joints: [
    Joint { name: "Hips", limit: 5, rest: Point(0.0, 0.0), girth: 50.0 },
    Joint { name: "Chest", limit: 5, rest: Point(22.0, -105.0), girth: 42.0 },
    Joint { name: "Neck", limit: 4, rest: Point(14.0, -200.0), girth: 26.0 },
    Joint { name: "Nape", limit: 3, rest: Point(10.0, -285.0), girth: 21.0 },
    Joint { name: "Left elbow", limit: 4, rest: Point(-92.0, -150.0), girth: 11.0 },
    Joint { name: "Left wrist", limit: 3, rest: Point(-182.0, -205.0), girth: 9.0 },
    Joint { name: "Right elbow", limit: 4, rest: Point(136.0, -150.0), girth: 11.0 },
    Joint { name: "Right wrist", limit: 3, rest: Point(226.0, -205.0), girth: 9.0 },
    Joint { name: "Tail", limit: 4, rest: Point(-98.0, 42.0), girth: 27.0 },
    Joint { name: "Fork", limit: 5, rest: Point(-192.0, 55.0), girth: 18.0 },
    Joint { name: "Upper prong", limit: 3, rest: Point(-268.0, 14.0), girth: 11.0 },
    Joint { name: "Lower prong", limit: 3, rest: Point(-266.0, 100.0), girth: 11.0 },
  ],
  limbs: [
    Limb { part: :neck, joints: [0, 1, 2, 3], tip: Point(34.0, -362.0), swing: -11.0 },
    Limb { part: :tail, joints: [0, 8, 9, 10], tip: Point(-332.0, -6.0), swing: 11.0 },
    Limb { part: :tail, joints: [9, 11], tip: Point(-330.0, 122.0), swing: 11.0 },
    Limb { part: :wing, joints: [1, 4, 5], tip: Point(-320.0, -185.0), swing: 12.0 },
    Limb { part: :wing, joints: [1, 6, 7], tip: Point(364.0, -185.0), swing: -12.0 },
  ],
}

const recipes: List<Recipe> = [
  Recipe {
    title: "Wings Wide",
    advice: "Twelve joints, and kinks in every limb. Take one limb at a time.",
    picture: [-1, 1, 1, -1, 1, 1, 1, 1, 1, 1, 2, -2],
    tangle: [3, 4, 1, 5, 7, 10, 9],
  },
  Recipe {
    title: "Guarding the Hoard",
    advice: "The tail is a long way from the wings, but strain can travel.",
    picture: [-1, -1, 1, -2, 1, -2, 1, -2, 1, 2, 1, 1],
    tangle: [3, 2, 5, 4, 1, 7, 9, 10, 11],
  },
  Recipe {
    title: "Fork to the Sky",
    advice: "Leave the chest until its four neighbors have room for it.",
    picture: [1, -2, -1, 2, 2, -2, 2, -2, 2, 1, 1, 2],
    tangle: [1, 2, 5, 7, 9, 8, 0, 1, 2, 11],
  },
  Recipe {
    title: "The Morning Stretch",
    advice: "Neck, wings and forked tail. The sun is waiting.",
    picture: [-1, 1, -1, 3, 2, 1, 2, 1, 1, 2, 1, -2],
    tangle: [2, 3, 5, 6, 8, 10, 9, 8, 0, 10, 11, 9],
  },
]

pub const aurelia = Creature { species: :dragon, name: "Aurelia", anatomy: body, recipes }
