// Wings hang from a limb of four knots: the chest, the elbow, the wrist and the tip.
import ./anatomy { PosedLimb }
import ./outline { Slice, polyline }
import ./point { Point }

// The sign of a turn from the wing's bones toward its trailing edge.
fn downward(wing: PosedLimb) -> F64 {
  if wing.faces_left() { -1.0 } else { 1.0 }
}

// Each finger's root and end, from the wing's tip in toward the body.
fn fingers(wing: PosedLimb) -> List<(Point, Point)> {
  [chest, elbow, wrist, tip] = wing.knots.map(knot => knot.at) else panic("a wing has four knots")
  (upper_arm, forearm, hand) = (elbow - chest, wrist - elbow, tip - wrist)
  down = downward(wing)
  [
    (wrist, wrist + hand.rotated(38.0 * down)),
    (wrist, wrist + (hand + forearm).rotated(88.0 * down).with_length(hand.length())),
    (elbow, elbow + (forearm + upper_arm).rotated(95.0 * down).with_length(hand.length() * 0.85)),
    (chest, chest + upper_arm.rotated(100.0 * down) * 0.6),
  ]
}

// The skin sags in a scallop between each finger and the next.
fn membrane(wing: PosedLimb) -> Text {
  var path = polyline(wing.knots.map(knot => knot.at)), from = wing.tip()
  for (root, end) in fingers(wing) {
    path.add("Q{from.toward(end, 0.5).toward(root, 0.3).svg()} {end.svg()}")
    from = end
  }

  path + "Z"
}

pub view LeatherWing(wing: PosedLimb) {
  <path class="membrane inked" d={membrane(wing)}/>
  <path class="fingers" d={fingers(wing).map(((root, end)) => polyline([root, end])).join("")}/>
}

// Two rows of feathers, which hang down near the body and fan outward toward the tip.
pub view FeatheredWing(wing: PosedLimb) {
  live arm = outline.slices(wing.knots)

  for i in 3..@arm.size by 2 {
    <path class="membrane inked" d={feather(@arm, i, downward(wing), 1.0)}/>
  }
  for i in 3..@arm.size by 2 {
    <path class="trim inked" d={feather(@arm, i, downward(wing), 0.56)}/>
  }
}

fn feather(arm: [Slice], i: Int, down: F64, size: F64) -> Text {
  along = F64(i) / F64(arm.size - 1)
  root = arm[i].at
  shaft =
    arm[i].forward.rotated(down * (100.0 - 92.0 * along * along)) * (size * (74.0 + 40.0 * along))
  vane = shaft.rotated(90.0).with_length(30.0)
  widest = root + shaft * 0.7
  "M{root.svg()}Q{(widest + vane).svg()} {(root + shaft).svg()}Q{(widest - vane).svg()} {root.svg()}Z"
}
