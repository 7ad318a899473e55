// Draws a creature in a pose. Its colors are in styles/creatures.css.
import ./anatomy { Figure, Knot, PosedLimb }
import ./creature { Species }
import ./heads { Head, Mood }
import ./outline { Slice, band }
import ./wings

pub view Body(species: Species, figure: Figure, mood: Mood) {
  live trunks = trunks_of(figure)

  <g class="creature {species.name} {mood.name}">
    for i, limb in figure.limbs key i {
      if limb.part == :wing { <Wing wing={limb}/> }
    }
    <g transform="translate(44 -2)" class="far"><Leg/></g>
    <Trunks trunks={@trunks}/>
    <g transform="translate(-14 4)"><Leg/></g>
    for i, limb in figure.limbs key i {
      if limb.part == :tail { <TailTip tail={limb}/> }
      if limb.part == :neck {
        <g class="head" transform="translate({limb.tip().svg()}) rotate({limb.turn.to_fixed(1)})">
          <Head species={species} mood={mood}/>
        </g>
      }
    }
  </g>
}

// The necks and tails, each from tail to head. The spine is in one piece, and is last so that it
// covers the roots of the others.
fn trunks_of(figure: Figure) -> List<List<Slice>> {
  var trunks = List<List<Slice>>()
  for limb in figure.limbs[2..] {
    if limb.part == :neck { trunks.push(outline.slices(branch_knots(limb))) }
    if limb.part == :tail { trunks.push(outline.slices(branch_knots(limb).reversed())) }
  }

  (neck, tail) = (figure.limbs[0], figure.limbs[1])
  trunks.push(outline.slices(tail.knots.reversed() + neck.knots[1..]))
  trunks
}

// A branch starts thinner than the joint that it leaves, so that its root stays hidden.
fn branch_knots(limb: PosedLimb) -> List<Knot> {
  var knots = copy limb.knots
  knots[0].girth = min(knots[0].girth * 0.8, knots[1].girth * 1.4)
  knots
}

// All the ink goes down before any of the color, so that no line crosses a fork.
view Trunks(trunks: [List<Slice>]) {
  for i, trunk in trunks key i { <path class="trim inked" d={outline.spikes(trunk)}/> }
  for i, trunk in trunks key i { <path class="ink" d={band(trunk, -1.0, 1.0)}/> }
  for i, trunk in trunks key i {
    <path class="hide" d={band(trunk, -1.0, 1.0)}/>
    <path class="shade" d={band(trunk, -1.0, -0.72)}/>
    <path class="belly" d={band(trunk, 0.2, 1.0)}/>
    <path class="markings" d={outline.plates(trunk) + outline.scales(trunk)}/>
  }
}

view Wing(wing: PosedLimb) {
  <wings.LeatherWing wing={wing}/>
  <path class="hide inked" d={band(outline.slices(branch_knots(wing)), -1.0, 1.0)}/>
}

view TailTip(tail: PosedLimb) {
  live heading = (tail.tip() - tail.knots[tail.knots.size - 2].at).degrees()

  <g transform="translate({tail.tip().svg()}) rotate({@heading.to_fixed(1)})">
    <path class="trim inked" d="M-6 0L-14-18Q12-18 34 0Q12 18-14 18Z"/>
  </g>
}

view Leg() {
  <path class="horn inked" d="M30 84q14 0 17 12h-17ZM16 85q14 0 17 12h-17Z"/>
  <path
    class="hide inked"
    d="M-26 0C-40 22-30 44-14 56C-18 66-22 80-20 90Q-19 97-10 97H22C30 88 22 78 6 78C6 70 10 62 18 54C38 36 36 8 20-4"
  />
}
