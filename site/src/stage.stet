// The creature on its crag, with a button on each joint.
import ./board
import ./body { Body }
import ./joints { ComingBend, CrackingButton, PosingButton }
import ./outline { polyline }
import ./point { Point }
import ./scenery
import ./spots { Spot }

pub view Stage() {
  live phase = board.position.phase
  live species = board.position.creature.species
  live figure = board.anatomy.figure(board.shown.body.bends())
  live silhouette = board.anatomy.posed(board.position.picture)
  live frame = board.shown.camera
  live spots = board.shown.spots(@figure.joints)
  live places = @spots.map(spot => spot.at)

  <div
    id="stage"
    class="stage"
    class.solved={@phase == :finished}
    class.posing={@phase == :posing}
    tabindex="-1"
    role="group"
    aria-label={board.position.title}
  >
    <div
      class="frame"
      style.--width={@frame.size().x}
      style.--height={@frame.size().y}
      style.--room={@frame.button_room()}
    >
      <svg class="silhouette" viewBox={@frame.view_box()} aria-hidden="true">
        <Body species={@species} figure={@silhouette} mood={:awake}/>
      </svg>
      <svg
        class="figure"
        viewBox={@frame.view_box()}
        role="img"
        aria-label={board.position.creature.full_name()}
      >
        <scenery.Crag/>
        <Body species={@species} figure={@figure} mood={board.mood}/>
        if board.mood == :asleep { <Snore at={@figure.limbs[0].tip()}/> }
        if @phase != :finished {
          for joint, spot in @spots key joint {
            if board.position.is_stiff(joint) { <Bandage spot={spot} room={@frame.button_room()}/> }
          }
          <Bones places={@places}/>
        }
        for burst in board.shown.bursts {
          <Burst at={@places[burst.joint]} is_loud={burst.is_loud}/>
        }
      </svg>
      if @phase == :posing {
        for joint, spot in @spots key joint {
          <PosingButton joint={joint} at={@frame.share(spot.at)}/>
        }
      } else if @phase == :cracking {
        for joint, spot in @spots key joint {
          <CrackingButton joint={joint} at={@frame.share(spot.at)} tag_side={spot.tag_side}/>
        }
        if board.preview is some(preview) {
          for joint, bend in preview.pose key joint {
            if bend == board.position.pose[joint] { continue }
            <ComingBend joint={joint} bend={bend} at={@frame.share(@places[joint])}/>
          }
        }
      }
    </div>
  </div>
}

// It lies under every bone, button and tag, so it hides none. Its ends stick out on both sides of
// its button, and turn to keep clear of its tag.
view Bandage(spot: Spot, room: F64) {
  <g
    class="bandage"
    transform="translate({spot.at.svg()}) rotate({spot.tag_side.degrees() + 90.0}) scale({room / 40.0})"
  >
    <rect x="-37" y="-10" width="74" height="20" rx="8"/>
    <path d="M-30-4h0m0 8h0m6 0h0m0-8h0M30-4h0m0 8h0m-6 0h0m0-8h0"/>
  </g>
}

view Bones(places: [Point]) {
  for i, (from, to) in board.position.skeleton.bones key i {
    <g class="bone" class.lit={board.preview?.joint == from or board.preview?.joint == to}>
      <path class="edge" d={polyline([places[from], places[to]])}/>
      <path d={polyline([places[from], places[to]])}/>
    </g>
  }
}

view Burst(at: Point, is_loud: Bool) {
  <g transform="translate({at.svg()}) scale({if is_loud { 1.5 } else { 1.0 }})">
    <path
      class="burst"
      d="M0-34v-16M24-24l11-11M34 0h16M24 24l11 11M0 34v16M-24 24l-11 11M-34 0h-16M-24-24l-11-11"
    />
  </g>
}

view Snore(at: Point) {
  <g class="snore" transform="translate({(at + Point(74.0, -52.0)).svg()})">
    for letter in 0..3 { <path d="M0 0h14l-14 16h14"/> }
  </g>
}
