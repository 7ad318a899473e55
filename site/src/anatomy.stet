// How a creature is built, and where its bends put each part of it.
import ./point { Point }
import ./skeleton { Skeleton }

// `rest` is where the joint is when every bend is zero, and `girth` is the body's radius there.
pub data Joint { name: Text, limit: Int, rest: Point, girth: F64 }

// `reach` is how far the drawing goes beyond the limb's tip.
pub table Part | tip_girth: F64 | reach: F64 {
  neck         | 19.0           | 95.0
  tail         | 4.0            | 48.0
  wing         | 2.5            | 40.0
}

// A chain of joints, whose first is joint 0 or belongs to an earlier limb. Each unit of bend at one
// of them turns the rest of the limb by `swing` degrees.
pub data Limb { part: Part, joints: List<Int>, tip: Point, swing: F64 }

// Joint 0 stays on the perch. The first two limbs leave it, and make the spine: a neck, then a
// tail.
pub data Anatomy { joints: List<Joint>, limbs: List<Limb> }

// The rules' bones come from the limbs that are drawn, so strain passes just where a bone shows.
pub fn Anatomy.skeleton(self) -> Skeleton {
  var bones = List<(Int, Int)>()
  for limb in @limbs {
    for i in 1..limb.joints.size { bones.push((limb.joints[i - 1], limb.joints[i])) }
  }

  Skeleton { limits: @joints.map(joint => joint.limit), bones }
}

// A place on a limb's center line.
pub data Knot { at: Point, girth: F64 }

// `knots` has the limb's joints and then its tip. `turn` is how far the tip has turned from rest.
pub data PosedLimb { part: Part, knots: List<Knot>, turn: F64, swing: F64 }

pub fn PosedLimb.tip(self) -> Point { @knots[@knots.size - 1].at }

pub data Figure { joints: List<Point>, limbs: List<PosedLimb> }

// The bends are fractions while the body swings from one pose to the next.
pub fn Anatomy.figure(self, bends: [F64]) -> Figure {
  var places = @joints.map(joint => joint.rest)
  var turns = List.filled(@joints.size, 0.0)
  var limbs = List<PosedLimb>()
  for limb in @limbs {
    var knots = List<Knot>(), turn = turns[limb.joints[0]]
    for i, joint in limb.joints {
      knots.push(Knot { at: places[joint], girth: @joints[joint].girth })

      // The limbs on each side of joint 0 share its bend between them.
      turn += bends[joint] * limb.swing * (if joint == 0 { 0.5 } else { 1.0 })
      if limb.joints.get(i + 1) is some(next) {
        places[next] = places[joint] + (@joints[next].rest - @joints[joint].rest).rotated(turn)
        turns[next] = turn
      } else {
        tip = places[joint] + (limb.tip - @joints[joint].rest).rotated(turn)
        knots.push(Knot { at: tip, girth: limb.part.tip_girth })
      }
    }

    limbs.push(PosedLimb { part: limb.part, knots, turn, swing: limb.swing })
  }

  Figure { joints: places, limbs }
}

pub fn Anatomy.posed(self, pose: [Int]) -> Figure { @figure(pose.map(bend => F64(bend))) }
