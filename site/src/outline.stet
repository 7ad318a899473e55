// Turns a limb's few knots into the SVG paths of a smooth body.
import ./anatomy { Knot }
import ./point { Point }

const slices_per_bone = 9

// A cross section of the body. `across` goes from its center to its edge on the belly's side, and
// `forward` is one unit toward the head.
pub data Slice { at: Point, across: Point, forward: Point }

// Where the slice is cut, from -1 at the back to 1 at the belly.
pub fn Slice.side(self, share: F64) -> Point { @at + @across * share }

pub fn Slice.mirrored(self) -> Slice { Slice { ..self, across: -@across } }

// Follows a curve that passes through every knot. They go from tail to head.
pub fn slices(knots: [Knot]) -> List<Slice> {
  var line = List<Knot>()
  for bone in 0..knots.size - 1 {
    for step in 0..slices_per_bone {
      line.push(along(knots, bone, F64(step) / F64(slices_per_bone)))
    }
  }

  line.push(knots[knots.size - 1])
  List.filled_by(line.size, i => {
    // Looking some way ahead and behind keeps the slices from crossing inside a tight bend.
    forward = (line[min(i + 3, line.size - 1)].at - line[max(i - 3, 0)].at).with_length(1.0)
    Slice { at: line[i].at, across: forward.rotated(90.0) * line[i].girth, forward }
  })
}

// The place that's a share `t` of the way along a bone, on a cubic Bézier curve.
fn along(knots: [Knot], bone: Int, t: F64) -> Knot {
  (from, to) = (knots[bone], knots[bone + 1])
  handle = (to.at - from.at).length() * 0.36
  leaving = from.at + heading(knots, bone).with_length(handle)
  arriving = to.at - heading(knots, bone + 1).with_length(handle)
  u = 1.0 - t
  Knot {
    at: from.at * (u * u * u)
      + leaving * (3.0 * u * u * t)
      + arriving * (3.0 * u * t * t)
      + to.at * (t * t * t),
    girth: from.girth + (to.girth - from.girth) * t * t * (3.0 - 2.0 * t),
  }
}

fn heading(knots: [Knot], i: Int) -> Point {
  knots[min(i + 1, knots.size - 1)].at - knots[max(i - 1, 0)].at
}

pub fn polyline(points: [Point]) -> Text { "M" + points.map(point => point.svg()).join("L") }

// A stripe along the body, between two of its sides.
pub fn band(body: [Slice], from: F64, to: F64) -> Text {
  out = rounded(body.map(slice => slice.side(from)))
  back = rounded(body.reversed().map(slice => slice.side(to)))
  "M{out}L{back}Z"
}

// The rest of a path that begins at the first point, and cuts the corners of the others.
fn rounded(points: [Point]) -> Text {
  var path = points[0].svg()
  for i in 1..points.size - 1 {
    path.add("Q{points[i].svg()} {points[i].toward(points[i + 1], 0.5).svg()}")
  }

  "{path}L{points[points.size - 1].svg()}"
}

// Gives a tail the shape of a fox's, which is thin at the root, swells, and ends in a point.
pub fn fluffed(tail: [Slice]) -> List<Slice> {
  List.filled_by(tail.size, i => {
    t = F64(i) / F64(tail.size - 1)
    girth = 10.0 * (1.0 - t) + 33.0 * (t * t * 180.0).to_radians().sin()
    Slice { ..tail[i], across: tail[i].across.with_length(girth) }
  })
}

// The end of a tail, from a ragged edge at its first slice.
pub fn tuft(tail: [Slice]) -> Text {
  edge = List.filled_by(7, i => tail[i % 2].side(1.0 - F64(i) / 3.0))
  "M{rounded(tail.map(slice => slice.side(-1.0)))}L{rounded(tail.reversed().map(slice => slice.side(1.0)))}"
    + "L{edge.map(point => point.svg()).join("L")}Z"
}

// The creases across the belly.
pub fn plates(body: [Slice]) -> Text {
  var path = ""
  for i in 1..body.size by 2 {
    slice = body[i]
    sag = slice.side(0.6) - slice.forward * 4.0
    path.add("M{slice.side(0.2).svg()}Q{sag.svg()} {slice.side(1.0).svg()}")
  }

  path
}

// A row of spikes along the back, which sweep toward the tail.
pub fn spikes(body: [Slice]) -> Text {
  var path = ""
  for i in 3..body.size - 2 by 3 {
    if is_pinched(body, i) { continue }
    slice = body[i]
    out = -slice.across.with_length(9.0 + slice.across.length() * 0.35)
    peak = slice.side(-1.0) + out - slice.forward * 9.0
    bulge = body[i + 1].side(-1.0) + out * 0.8
    path.add(
      "M{body[i + 2].side(-0.7).svg()}Q{bulge.svg()} {peak.svg()}L{body[i - 1].side(-0.7).svg()}Z"
    )
  }

  path
}

// Small arcs down the flank, to suggest scales.
pub fn scales(body: [Slice]) -> Text {
  var path = ""
  for i in 2..body.size - 1 by 2 {
    if is_pinched(body, i) { continue }
    slice = body[i]
    middle = if i % 4 == 0 { -0.55 } else { -0.2 }
    sag = slice.side(middle) - slice.forward * (slice.across.length() * 0.3)
    path.add("M{slice.side(middle - 0.16).svg()}Q{sag.svg()} {slice.side(middle + 0.16).svg()}")
  }

  path
}

// Whether a tight bend has left no room on the back for a spike or a scale.
fn is_pinched(body: [Slice], i: Int) -> Bool {
  back = body[i + 1].side(-1.0) - body[i - 1].side(-1.0)
  back.dot(body[i].forward) < (body[i + 1].at - body[i - 1].at).length() * 0.55
}
