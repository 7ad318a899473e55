// The buttons that sit on a creature's joints.
import ./board
import ./hold
import ./making
import ./point { Point }
import ./words { signed }

// What a joint's button has in every phase. `at` is its place as a share of the frame's width and
// height.
view JointButton(joint: Int, at: Point, children: view(), ...button) {
  live bend = board.position.pose[joint]

  <button
    class="joint plain"
    class.positive={@bend > 0}
    class.negative={@bend < 0}
    class.stiff={board.position.is_stiff(joint)}
    class.marked={board.position.marked.has(joint)}
    class.hinted={board.position.hinted == joint}
    style.left="{at.x * 100.0}%"
    style.top="{at.y * 100.0}%"
    aria-label={words.joint_label(board.position, joint)}
    on.contextmenu={hold.keep_menu_away(event)}
    ...
  >
    <Gauge bend={@bend} limit={board.position.limit(joint)}/>
    children()
  </button>
}

// `tag_side` points to its tag.
pub view CrackingButton(joint: Int, at: Point, tag_side: Point) {
  live wanted = board.position.picture[joint]
  live is_matched = board.position.pose[joint] == @wanted

  <JointButton
    joint={joint}
    at={at}
    // The end of a hold may have given it the focus, whose preview would otherwise stay.
    on.click={
      if hold.is_end_of_hold(event) { board.point_at(none) } else { board.send(:crack(joint)) }
    }
    on.pointerdown={hold.press(joint, event)}
    on.pointerup={hold.lift(event)}
    on.pointercancel={hold.lift(event)}
    on.pointerenter={if not event.touch { board.point_at(joint) }}
    on.pointerleave={board.point_at(none)}
    on.focus={board.point_at(joint)}
    on.blur={board.point_at(none)}
  >
    <span
      class="tag"
      class.matched={@is_matched}
      style.--side-x={tag_side.x}
      style.--side-y={tag_side.y}
    >
      if @is_matched { "✓" } else { {signed(@wanted)} }
    </span>
  </JointButton>
}

// While a picture is posed, pressing a joint chooses it. So does a key that will raise or lower it,
// which the page hears next.
pub view PosingButton(joint: Int, at: Point) {
  <JointButton
    joint={joint}
    at={at}
    aria-pressed={making.chosen == joint}
    on.click={making.choose(joint)}
    on.keydown.up={making.choose(joint)}
    on.keydown.down={making.choose(joint)}
  />
}

// The bend that a previewed crack would leave a joint with. It's drawn apart from the button, so
// that no other button can hide it.
pub view ComingBend(joint: Int, bend: Int, at: Point) {
  <span
    class="coming"
    class.too-far={bend.abs() > board.position.limit(joint)}
    class.right={bend == board.position.picture[joint]}
    style.left="{at.x * 100.0}%"
    style.top="{at.y * 100.0}%"
    aria-hidden="true"
  >
    "→ {signed(bend)}"
  </span>
}

// A bend, in a ring with a notch for each unit of the limit, of which the bend fills its share.
pub view Gauge(bend: Int, limit: Int) {
  <svg class="gauge" viewBox="-20 -20 40 40" aria-hidden="true">
    <circle r="19.5"/>
    for notch in 0..limit {
      <path class="notch" class.filled={notch < bend.abs()} d={notch_path(notch, limit)}/>
    }
  </svg>
  <span class="bend">{signed(bend)}</span>
}

fn notch_path(notch: Int, limit: Int) -> Text {
  span = 360.0 / F64(limit)
  top = Point(0.0, -16.0)
  from = top.rotated(span * F64(notch) + 9.0)
  to = top.rotated(span * F64(notch + 1) - 9.0)

  // A lone notch goes the long way around.
  "M{from.svg()}A16 16 0 {if limit == 1 { 1 } else { 0 }} 1 {to.svg()}"
}
