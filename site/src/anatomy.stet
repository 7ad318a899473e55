// How a creature is built, and where its bends put each part of it.
import ./point { Point }
import ./skeleton { Skeleton }

// `rest` is where the joint is when every bend is zero, and `girth` is the body's radius there.
pub data Joint { name: Text, limit: Int, rest: Point, girth: F64 }

pub fn Joint.is_stiff_at(self, limit: Int) -> Bool { limit < @limit }

// A brush is a fox's tail, and a pinion is a wing with feathers. `reach` is how far the drawing
// goes beyond the limb's tip.
pub table Part | tip_girth: F64 | reach: F64 {
  neck         | 19.0           | 95.0
  tail         | 4.0            | 58.0
  brush        | 2.0            | 20.0
  wing         | 2.5            | 30.0
  pinion       | 5.0            | 115.0
}

// A chain of joints, whose first is joint 0 or belongs to an earlier limb. Each unit of bend at one
// of them turns the rest of the limb by `swing` degrees.
pub data Limb { part: Part, joints: List<Int>, tip: Point, swing: F64 }

// Joint 0 stays on the perch. The first two limbs leave it, and make the spine: a neck, then a
// tail.
pub data Anatomy { joints: List<Joint>, limbs: List<Limb> }

// The rules' bones come from the limbs that are drawn, so strain passes just where a bone shows.
pub fn Anatomy.skeleton(self) -> Skeleton {
  var bones = List<(Int, Int)>()
  for limb in @limbs {
    for i in 1..limb.joints.size { bones.push((limb.joints[i - 1], limb.joints[i])) }
  }

  Skeleton { limits: @limits(), bones }
}

// These are the usual limits. A puzzle's own are in its skeleton, and may be lower.
pub fn Anatomy.limits(self) -> List<Int> { @joints.map(joint => joint.limit) }

// A place on a limb's center line.
pub data Knot { at: Point, girth: F64 }

// `knots` has the limb's joints and then its tip. `turn` is how far the tip has turned from rest.
pub data PosedLimb { part: Part, knots: List<Knot>, turn: F64, swing: F64 }

pub fn PosedLimb.tip(self) -> Point { @knots[@knots.size - 1].at }

// A positive bend lifts a chin or a wing, so one that turns clockwise is on the left.
pub fn PosedLimb.faces_left(self) -> Bool { @swing > 0.0 }

pub data Figure { joints: List<Point>, limbs: List<PosedLimb> }

// The bends are fractions while the body swings from one pose to the next.
pub fn Anatomy.figure(self, bends: [F64]) -> Figure {
  var places = @joints.map(joint => joint.rest)
  var turns = List.filled(@joints.size, 0.0)
  var limbs = List<PosedLimb>()
  for limb in @limbs {
    // The branches of a fork turn together, so that they don't cross. Only joint 0 hinges its limbs
    // against each other.
    var last = limb.joints[0]
    var turn = if last == 0 { @turn_at(0, limb, bends) } else { turns[last] }
    for joint in limb.joints[1..] {
      places[joint] = places[last] + (@joints[joint].rest - @joints[last].rest).rotated(turn)
      turn += @turn_at(joint, limb, bends)
      turns[joint] = turn
      last = joint
    }

    tip = places[last] + (limb.tip - @joints[last].rest).rotated(turn)
    var knots = limb.joints.map(joint => Knot { at: places[joint], girth: @joints[joint].girth })
    knots.push(Knot { at: tip, girth: limb.part.tip_girth })
    limbs.push(PosedLimb { part: limb.part, knots, turn, swing: limb.swing })
  }

  Figure { joints: places, limbs }
}

// A joint from which limbs grow carries more of the body, and so turns half as far.
fn Anatomy.turn_at(self, joint: Int, limb: Limb, bends: [F64]) -> F64 {
  is_fork = @limbs.any(other => other.joints[0] == joint)
  bends[joint] * limb.swing * (if is_fork { 0.5 } else { 1.0 })
}

pub fn Anatomy.posed(self, pose: [Int]) -> Figure { @figure(pose.map(bend => F64(bend))) }
