import test_tabs { BoundingBox, BrowserTab, css, role, wait }
import ./boxes { gap_between, is_on_screen, middle }
import ./creatures/dragon
import ./levels
import ./player {
  begin_making, bends, button_of, choose, crack, limits, open_game, pose, tally, tap_joint,
}

with test_tabs

fn head(tab: BrowserTab, drawing: Str) -> Text {
  tab.attribute(css("{drawing} .head"), "transform") else panic("the head has no place")
}

test "the body swings with a ripple of pops, and ends in the pictured pose" {
  tab = open_game()
  start = head(tab, ".figure")
  expect start != head(tab, ".picture") and tab.count(css(".snore")) == 1
  crack(tab, "Neck")
  wait(300ms)
  expect tab.count(css(".burst")) == 3
  expect head(tab, ".figure") != start and head(tab, ".figure") != head(tab, ".picture")
  wait(3s)
  expect tab.count(css(".burst")) == 0 and tab.count(css(".snore")) == 0

  // The neck's bend of 2 turns Pip's head back by 32 degrees, about the joint at (16, -92).
  for drawing in [".figure", ".picture", ".silhouette"] {
    expect head(tab, drawing) == "translate(-9.0 -166.0) rotate(-32.0)"
  }
}

test "a second crack in the middle of the swing, or a refused one, leaves the body where it was" {
  tab = open_game()
  start = head(tab, ".figure")
  crack(tab, "Tail")
  wait(120ms)
  crack(tab, "Tail")
  crack(tab, "Belly")
  expect tab.count(css(".figure .wincing")) == 1
  wait(3s)
  expect head(tab, ".figure") == start
}

test "going on in the middle of the swing shows the next stretch at rest" {
  tab = open_game()
  crack(tab, "Neck")
  wait(100ms)
  tab.click("Next")
  next = head(tab, ".figure")
  wait(3s)
  expect head(tab, ".figure") == next and tab.count(css(".burst")) == 0
}

test "pointing at a joint previews its crack, and flags a bend that would go too far" {
  tab = open_game()
  tab.hover(button_of("Belly"))
  expect tab.texts(css(".coming")) == ["→ −2", "→ 0", "→ +4"]
  expect tab.texts(css(".too-far")) == ["→ +4"] and tab.count(css(".bone.lit")) == 2
  tab.hover(button_of("Neck"))
  expect tab.texts(css(".coming.right")) == ["→ 0", "→ +2"] and tab.count(css(".bone.lit")) == 1
  tab.hover(css("h1"))
  expect tab.count(css(".coming")) == 0
}

test "each preview sits on the top of its own joint" {
  tab = open_game()
  choose(tab, "The Morning Stretch")
  tab.hover(button_of("Fork"))
  wait(1s)

  // The tail, the fork and its two prongs are the dragon's last four joints.
  (buttons, previews) =
    (tab.bounding_boxes(css(".stage .joint"))[8..], tab.bounding_boxes(css(".coming")))
  expect previews.size == 4
  for i, preview in previews {
    expect middle(preview).x.is_near(middle(buttons[i]).x, 1.0)
    expect buttons[i].y <= preview.y + preview.height <= buttons[i].y + buttons[i].height * 0.2
  }
}

test "a preview goes with the crack, and doesn't follow to a creature with fewer joints" {
  tab = open_game()
  choose(tab, "Wings Wide")
  crack(tab, "Lower prong")
  expect tab.count(css(".coming")) == 0
  tab.focus(button_of("Upper prong"))
  expect tab.count(css(".coming")) == 2
  choose(tab, "Chin Up")
  expect tab.count(css(".coming")) == 0 and tab.count(css(".joint")) == 3
}

test "Restart puts a preview away" {
  tab = open_game()
  crack(tab, "Tail")
  tab.focus(button_of("Neck"))
  expect tab.count(css(".coming")) == 2
  tab.press("r")
  expect tab.count(css(".coming")) == 0
}

test "on a small screen, the dragon's joints are all in view, apart, and big enough to tap" {
  set_time_limit(120s)
  tab = open_game()
  (width, height) = each((360, 640), (844, 390))
  tab.resize(width, height)
  choose(tab, "The Morning Stretch")
  expect not tab.overflows_horizontally(css("html"))
  boxes = dragon.aurelia.anatomy.joints.map(joint => tab.bounding_box(button_of(joint.name)))
  for i, box in boxes {
    expect box.width >= 30.0 and is_on_screen(box, F64(width), F64(height))
    for other in boxes[..i] { expect (box.x - other.x).hypot(box.y - other.y) >= box.width }
  }
}

// The joints whose bend or tag is under some part of another joint, or whose tag is off the screen.
fn hard_to_read(tab: BrowserTab) -> List<Text> {
  screen = tab.bounding_box(css(".scene"))
  buttons = tab.bounding_boxes(css(".stage .joint"))
  (bends, tags) = (tab.bounding_boxes(css(".stage .bend")), tab.bounding_boxes(css(".stage .tag")))
  var faults = List<Text>()
  for a, tag in tags {
    if not is_on_screen(tag, screen.width, screen.height) {
      faults.push("tag {a} is off the screen")
    }

    if number_on(tag).overlaps(bends[a]) { faults.push("tag {a} covers its own bend") }
    for b, button in buttons {
      if a == b { continue }
      if tag.overlaps(bends[b]) { faults.push("tag {a} covers bend {b}") }
      if number_on(tag).overlaps(tags[b]) { faults.push("tag {b} covers tag {a}") }
      if gap_between(button, number_on(tag)) < 0.0 { faults.push("button {b} covers tag {a}") }
      if gap_between(button, bends[a]) < 0.0 { faults.push("button {b} covers bend {a}") }
    }
  }

  faults
}

// A tag is tilted and has round corners, so its box is larger than it is. Its number is in this
// part.
fn number_on(tag: BoundingBox) -> BoundingBox {
  BoundingBox {
    x: tag.x + tag.width * 0.15,
    y: tag.y + tag.height * 0.15,
    width: tag.width * 0.7,
    height: tag.height * 0.7,
  }
}

test "on any screen, every stretch opens with each bend and each tag in plain sight" {
  set_time_limit(240s)
  tab = open_game()
  for level in levels.all {
    choose(tab, level.title)
    tab.hover(css("h1"))
    for (width, height) in [
      (360, 640), (390, 800), (320, 568), (844, 390), (640, 360), (1280, 800),
    ] {
      tab.resize(width, height)
      expect hard_to_read(tab).map(fault => "{level.title}, {width} by {height}: {fault}") == []
    }
  }
}

test "on a phone, each bend and each tag stays in plain sight as the dragon is cracked" {
  set_time_limit(240s)
  tab = open_game()
  tab.resize(360, 640)
  tab.set_frame_rate(20)
  choose(tab, "The Morning Stretch")
  for joint in [9, 11, 10, 0, 8, 9, 10, 8, 6, 5, 3] {
    crack(tab, dragon.aurelia.anatomy.joints[joint].name)
    tab.hover(css("h1"))
    wait(2s)
    expect hard_to_read(tab) == []
  }

  expect tally(tab) == "11 12 9/12"
}

// Nothing has to be scrolled to, and each button is big enough for a finger.
fn expect_all_in_reach(tab: BrowserTab) {
  expect tab.bounding_box(css(".scene")).height == 640.0
  expect not tab.overflows_horizontally(css("html, .panel, .controls, .controls button"))
  for box in tab.bounding_boxes(css(".scene button, .scene input")) {
    expect box.width >= 30.0 and box.height >= 30.0 and box.x >= 0.0 and box.x + box.width <= 360.0
  }
}

test "on a phone, a finger can make a stretch, with the dragon bent as far as it goes" {
  set_time_limit(240s)
  signs: List<Int> = each([1; 12], [-1; 12], [1, -1, -1, -1, 1, 1, 1, 1, 1, 1, -1, 1])
  joints = dragon.aurelia.anatomy.joints
  tab = open_game()
  tab.resize(360, 640)
  tab.set_reduced_motion(true)
  begin_making(tab, "Aurelia")
  pose(tab, List.filled_by(12, i => signs[i] * joints[i].limit))
  expect_all_in_reach(tab)
  for joint in joints {
    tab.tap(button_of(joint.name))
    expect tab.is_visible("Raise {joint.name}")
  }

  // This leaves the nape room to be cracked.
  tab.tap(button_of("Neck"))
  for _ in 0..3 {
    tab.tap(if signs[2] > 0 { "Lower Neck" } else { "Raise Neck" })
  }

  tab.tap("Kink it up")
  tab.tap(button_of("Nape"))
  wait(100ms)
  expect tally(tab) == "1 1" and hard_to_read(tab) == []
  expect_all_in_reach(tab)

  start = bends(tab)
  tab.type("Title", "W".repeat(30))
  tab.tap("Save")
  expect bends(tab) == start and hard_to_read(tab) == []
  expect_all_in_reach(tab)
}

test "on a phone, a finger can stiffen the dragon's joints, and play the stretch" {
  set_time_limit(240s)
  tab = open_game()
  tab.resize(360, 640)
  tab.set_reduced_motion(true)
  begin_making(tab, "Aurelia")

  // The prong has the longest name, and is stiff only for a moment.
  for (joint, control, times) in [
    ("Chest", "Stiffen", 4), ("Nape", "Stiffen", 1), ("Upper prong", "Stiffen", 2),
    ("Upper prong", "Loosen", 1),
  ] {
    tap_joint(tab, joint)
    for _ in 0..times { tab.tap("{control} {joint}") }
    expect_all_in_reach(tab)
  }

  tab.tap("Kink it up")
  for done, joint in ["Hips", "Neck", "Chest", "Hips", "Chest"] {
    tap_joint(tab, joint)
    expect tally(tab) == "{done + 1} {done + 1}"
  }

  tab.tap("Save")
  expect limits(tab) == "5, 1 stiff, 4, 2 stiff, 4, 3, 4, 3, 4, 5, 3, 3"
  expect tally(tab) == "0 5 7/12" and hard_to_read(tab) == []
  tap_joint(tab, "Hips")
  expect tab.count(css(".marked")) == 1 and tab.is_visible(button_of("Chest", ".marked"))
  for joint in ["Chest", "Hips", "Chest", "Neck", "Hips"] { tap_joint(tab, joint) }
  expect tab.is_visible(role(:img, "3 of 3 stars"))
}

test "with reduced motion, a crack goes straight to its pose with no pops" {
  tab = open_game()
  tab.set_reduced_motion(true)
  crack(tab, "Neck")
  wait(50ms)
  expect head(tab, ".figure") == head(tab, ".picture") and tab.count(css(".burst")) == 0
}

test "the bones and the buttons are where the joints are" {
  tab = open_game()
  crack(tab, "Tail")
  crack(tab, "Neck")
  wait(3s)

  // The belly's bend of 2 turns the neck's (16, -92) and the tail's (-102, 14) by 16 degrees each.
  expect tab.attribute(css(".bone:nth-last-child(2) .edge"), "d") == "M0.0 0.0L-10.0 -92.8"
  expect tab.attribute(css(".bone:last-child .edge"), "d") == "M0.0 0.0L-101.9 -14.7"
  drawing = tab.bounding_box(css(".figure"))
  view_box = tab.attribute(css(".figure"), "viewBox") else panic("there's no viewBox")
  [left, top, width, _] = view_box.split(' ').list().filter_map(number => number.to_float())
    else panic("a viewBox has four numbers")
  scale = drawing.width / width
  tail = middle(tab.bounding_box(button_of("Tail")))
  expect tail.x.is_near(drawing.x + (-101.9 - left) * scale, 1.0)
  expect tail.y.is_near(drawing.y + (-14.7 - top) * scale, 1.0)
}

test "each of the dragon's bones is drawn between the two buttons that it joins" {
  tab = open_game()
  choose(tab, "The Morning Stretch")
  buttons = tab.bounding_boxes(css(".stage .joint")).map(middle)
  bones = [(0, 1), (1, 2), (2, 3), (0, 8), (8, 9), (9, 10), (9, 11), (1, 4), (4, 5), (1, 6), (6, 7)]
  expect dragon.aurelia.anatomy.skeleton().bones == bones
  drawn = tab.bounding_boxes(css(each(".bone .edge", ".bone path:last-child")))
  expect drawn.size == bones.size
  for i, (a, b) in bones {
    expect middle(drawn[i]).x.is_near((buttons[a].x + buttons[b].x) / 2.0, 1.0)
    expect middle(drawn[i]).y.is_near((buttons[a].y + buttons[b].y) / 2.0, 1.0)
  }
}

test "the sun is up only for the stretch, and Restart puts the creature and the sky back" {
  tab = open_game()
  (start, night) = (head(tab, ".figure"), tab.attribute(css(".sky"), "style"))
  crack(tab, "Neck")
  wait(3s)
  expect tab.attribute(css(".sky"), "style") == "--dawn: 1;" and night != "--dawn: 1;"
  tab.click("Restart")
  wait(3s)
  expect head(tab, ".figure") == start and tab.attribute(css(".sky"), "style") == night
}
