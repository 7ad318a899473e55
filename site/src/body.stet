// Draws a creature in a pose. Its colors are in styles/creatures.css.
import ./anatomy { Figure, Knot, PosedLimb }
import ./creature { Species }
import ./heads { Head, Mood }
import ./limbs
import ./outline { Slice, band }
import ./point { Point }
import ./wings

pub view Body(species: Species, figure: Figure, mood: Mood) {
  live trunks = trunks_of(figure)

  <g class="creature {species.name} {mood.name}">
    for i, limb in figure.limbs key i {
      if limb.part is :wing | :pinion { <Wing wing={limb}/> }
      if limb.part == :brush { <Brush tail={limb}/> }
    }
    <limbs.FarSide species={species} figure={figure}/>
    <Trunks trunks={@trunks} is_scaly={species is not :fox | :firebird}/>
    <limbs.NearSide species={species} figure={figure}/>
    for i, limb in figure.limbs key i {
      if limb.part == :tail { <limbs.TailTip species={species} tail={limb}/> }
      if limb.part == :neck {
        <g class="head" transform={head_placement(limb)}><Head species={species} mood={mood}/></g>
      }
    }
  </g>
}

fn head_placement(neck: PosedLimb) -> Text {
  mirror = if neck.faces_left() { " scale(-1 1)" } else { "" }
  "translate({neck.tip().svg()}) rotate({neck.turn.to_fixed(1)}){mirror}"
}

// The necks and tails, each from tail to head. The spine is in one piece, and is last so that it
// covers the roots of the others.
fn trunks_of(figure: Figure) -> List<List<Slice>> {
  var trunks = List<List<Slice>>()
  for limb in figure.limbs[2..] {
    knots = branch_knots(limb)
    match limb.part {
      :neck if limb.faces_left() =>
        trunks.push(outline.slices(knots).map(slice => slice.mirrored()))
      :neck => trunks.push(outline.slices(knots))
      :tail => trunks.push(outline.slices(knots.reversed()))
      :brush | :wing | :pinion => continue
    }
  }

  (neck, tail) = (figure.limbs[0], figure.limbs[1])
  rear = if tail.part == :brush { rump(tail) } else { tail.knots.reversed() }
  trunks.push(outline.slices(rear + neck.knots[1..]))
  trunks
}

// A brush is drawn apart from the spine, which instead rounds off just behind the hips.
fn rump(tail: PosedLimb) -> List<Knot> {
  hips = tail.knots[0]
  [Knot { at: hips.at + Point(-34.0, 30.0), girth: 14.0 }, hips]
}

// A branch starts thinner than the joint that it leaves, so that its root stays hidden.
fn branch_knots(limb: PosedLimb) -> List<Knot> {
  var knots = copy limb.knots
  knots[0].girth = min(knots[0].girth * 0.8, knots[1].girth * 1.4)
  knots
}

// All the ink goes down before any of the color, so that no line crosses a fork.
view Trunks(trunks: [List<Slice>], is_scaly: Bool) {
  if is_scaly {
    for i, trunk in trunks key i { <path class="trim inked" d={outline.spikes(trunk)}/> }
  }
  for i, trunk in trunks key i { <path class="ink" d={band(trunk, -1.0, 1.0)}/> }
  for i, trunk in trunks key i {
    <path class="hide" d={band(trunk, -1.0, 1.0)}/>
    <path class="shade" d={band(trunk, -1.0, -0.72)}/>
    <path class="belly" d={band(trunk, 0.2, 1.0)}/>
    if is_scaly {
      <path class="markings" d={outline.plates(trunk) + outline.scales(trunk)}/>
    }
  }
}

view Wing(wing: PosedLimb) {
  if wing.part == :pinion {
    <wings.FeatheredWing wing={wing}/>
  } else {
    <wings.LeatherWing wing={wing}/>
  }
  <path class="hide inked" d={band(outline.slices(branch_knots(wing)), -1.0, 1.0)}/>
}

view Brush(tail: PosedLimb) {
  live fur = outline.fluffed(outline.slices(tail.knots))

  <path class="ink" d={band(@fur, -1.0, 1.0)}/>
  <path class="hide" d={band(@fur, -1.0, 1.0)}/>
  <path class="shade" d={band(@fur, -1.0, -0.6)}/>
  <path class="belly" d={outline.tuft(@fur[@fur.size * 2 / 3..])}/>
}
