// Turns a limb's few knots into the SVG paths of a smooth body.
import ./anatomy { Knot }
import ./point { Point }

const slices_per_bone = 9

// A cross section of the body. `across` goes from its center to its edge on the belly's side.
pub data Slice { at: Point, across: Point }

// Where the slice is cut, from -1 at the back to 1 at the belly.
pub fn Slice.side(self, share: F64) -> Point { @at + @across * share }

// The way toward the head, as a unit.
pub fn Slice.forward(self) -> Point { @across.rotated(-90.0).with_length(1.0) }

// Follows a Catmull-Rom curve, which passes through every knot. They go from tail to head.
pub fn slices(knots: [Knot]) -> List<Slice> {
  last = knots.size - 1
  var line = List<Knot>()
  for bone in 0..last {
    around = [knots[max(bone - 1, 0)], knots[bone], knots[bone + 1], knots[min(bone + 2, last)]]
    for step in 0..slices_per_bone { line.push(blend(around, F64(step) / F64(slices_per_bone))) }
  }

  line.push(knots[last])
  List.filled_by(line.size, i => {
    forward = line[min(i + 1, line.size - 1)].at - line[max(i - 1, 0)].at
    Slice { at: line[i].at, across: forward.rotated(90.0).with_length(line[i].girth) }
  })
}

// The knot that's a share `t` of the way between the middle two of four.
fn blend(knots: [Knot], t: F64) -> Knot {
  weights = [
    ((2.0 - t) * t - 1.0) * t / 2.0,
    ((3.0 * t - 5.0) * t * t + 2.0) / 2.0,
    ((4.0 - 3.0 * t) * t + 1.0) * t / 2.0,
    (t - 1.0) * t * t / 2.0,
  ]
  var sum = Knot { at: Point {}, girth: 0.0 }
  for i, knot in knots {
    sum = Knot { at: sum.at + knot.at * weights[i], girth: sum.girth + knot.girth * weights[i] }
  }

  sum
}

pub fn polyline(points: [Point]) -> Text { "M" + points.map(point => point.svg()).join("L") }

// A stripe along the body, between two of its sides.
pub fn band(body: [Slice], from: F64, to: F64) -> Text {
  polyline(body.map(slice => slice.side(from)) + body.reversed().map(slice => slice.side(to))) + "Z"
}

// The creases across the belly.
pub fn plates(body: [Slice]) -> Text {
  var path = ""
  for i in 1..body.size by 2 {
    slice = body[i]
    sag = slice.side(0.6) - slice.forward() * 4.0
    path.add("M{slice.side(0.2).svg()}Q{sag.svg()} {slice.side(1.0).svg()}")
  }

  path
}

// A row of spikes along the back, which sweep toward the tail.
pub fn spikes(body: [Slice]) -> Text {
  var path = ""
  for i in 3..body.size - 2 by 3 {
    slice = body[i]

    // There's no room for one where the back is pinched by a tight bend.
    if (body[i + 2].side(-1.0) - body[i - 1].side(-1.0)).dot(slice.forward()) < 14.0 { continue }
    out = -slice.across.with_length(9.0 + slice.across.length() * 0.35)
    peak = slice.side(-1.0) + out - slice.forward() * 9.0
    bulge = body[i + 1].side(-1.0) + out * 0.8
    path.add(
      "M{body[i + 2].side(-0.7).svg()}Q{bulge.svg()} {peak.svg()}L{body[i - 1].side(-0.7).svg()}Z"
    )
  }

  path
}

// Small arcs down the flank, to suggest scales.
pub fn scales(body: [Slice]) -> Text {
  var path = ""
  for i in 2..body.size - 1 by 2 {
    slice = body[i]
    middle = if i % 4 == 0 { -0.55 } else { -0.2 }
    sag = slice.side(middle) - slice.forward() * (slice.across.length() * 0.3)
    path.add("M{slice.side(middle - 0.16).svg()}Q{sag.svg()} {slice.side(middle + 0.16).svg()}")
  }

  path
}
