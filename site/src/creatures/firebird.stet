// Two feathered wings on the chest, and two plumes on the hips.
import ../anatomy { Anatomy, Joint, Limb }
import ../creature { Creature, Recipe }
import ../point { Point }

const body = Anatomy {
  joints: [
    Joint { name: "Hips", limit: 5, rest: Point(0.0, -16.0), girth: 44.0 },
    Joint { name: "Chest", limit: 5, rest: Point(30.0, -108.0), girth: 44.0 },
    Joint { name: "Neck", limit: 3, rest: Point(26.0, -212.0), girth: 20.0 },
    Joint { name: "Left elbow", limit: 4, rest: Point(-82.0, -150.0), girth: 15.0 },
    Joint { name: "Left wrist", limit: 3, rest: Point(-172.0, -196.0), girth: 12.0 },
    Joint { name: "Right elbow", limit: 4, rest: Point(142.0, -150.0), girth: 15.0 },
    Joint { name: "Right wrist", limit: 3, rest: Point(232.0, -196.0), girth: 12.0 },
    Joint { name: "Upper plume", limit: 4, rest: Point(-116.0, 16.0), girth: 13.0 },
    Joint { name: "Lower plume", limit: 3, rest: Point(-88.0, 84.0), girth: 11.0 },
  ],
  limbs: [
    Limb { part: :neck, joints: [0, 1, 2], tip: Point(38.0, -300.0), swing: -12.0 },
    Limb { part: :tail, joints: [0, 7], tip: Point(-232.0, 34.0), swing: 11.0 },
    Limb { part: :tail, joints: [0, 8], tip: Point(-190.0, 134.0), swing: 11.0 },
    Limb { part: :pinion, joints: [1, 3, 4], tip: Point(-252.0, -206.0), swing: 12.0 },
    Limb { part: :pinion, joints: [1, 5, 6], tip: Point(312.0, -206.0), swing: -12.0 },
  ],
}

const recipes: List<Recipe> = [
  Recipe {
    title: "First Spark",
    advice: "It’s all pluses again, but there are many minuses to choose from.",
    picture: [1, 1, 1, 1, 1, 1, 1, 1, 1],
    tangle: [0, 1, 4, 6, 7, 8],
  },
  Recipe {
    title: "Mantle",
    advice: "A kink can be walked along a wing, one joint at a time.",
    picture: [1, -1, -1, 1, -3, 1, -3, 2, 2],
    tangle: [4, 6, 7, 8, 0, 1, 7, 8],
  },
  Recipe {
    title: "Banking Turn",
    advice: "One wing goes up and the other goes down, and the chest feels them both.",
    picture: [-1, 1, 1, 2, 1, -2, -1, 2, 1],
    tangle: [0, 2, 3, 4, 3, 5, 1, 0, 2],
  },
  Recipe {
    title: "From the Ashes",
    advice: "The wrists are stiff. Watch what the elbows are about to hand them.",
    picture: [-1, 1, 2, 2, 1, 2, 1, 1, -1],
    tangle: [2, 4, 6, 8, 0, 1, 0, 2, 5, 7, 8],
  },
]

pub const cinder = Creature { species: :firebird, name: "Cinder", anatomy: body, recipes }
