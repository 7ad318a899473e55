// Measures, in Chromium's pixels, where the stage puts the bones, buttons and tags.
import test_tabs { BoundingBox, BrowserTab, css, wait }
import ./boxes { gap_between, gap_to_box, gap_to_button, hard_to_read, is_on_screen, middle }
import ./creatures/dragon
import ./player { button_of, choose, crack, open_game, tally }
import ./point { Point }
import ./series
import ./stretch { Stretch }

with test_tabs

test "the bones and the buttons are where the joints are" {
  tab = open_game()
  crack(tab, "Tail")
  crack(tab, "Neck")
  wait(3s)

  // The belly's bend of 2 turns the neck's (16, -92) and the tail's (-102, 14) by 16 degrees each.
  expect tab.attribute(css(".bone:nth-last-child(2) .edge"), "d") == "M0.0 0.0L-10.0 -92.8"
  expect tab.attribute(css(".bone:last-child .edge"), "d") == "M0.0 0.0L-101.9 -14.7"
  drawing = tab.bounding_box(css(".figure"))
  view_box = tab.attribute(css(".figure"), "viewBox") else panic("there's no viewBox")
  [left, top, width, _] = view_box.split(' ').list().filter_map(number => number.to_float())
    else panic("a viewBox has four numbers")
  scale = drawing.width / width
  tail = middle(tab.bounding_box(button_of("Tail")))
  expect tail.x.is_near(drawing.x + (-101.9 - left) * scale, 1.0)
  expect tail.y.is_near(drawing.y + (-14.7 - top) * scale, 1.0)
}

test "each of the dragon's bones is drawn between the two buttons that it joins" {
  tab = open_game()
  choose(tab, "The Morning Stretch")
  buttons = tab.bounding_boxes(css(".stage .joint")).map(middle)
  bones = [(0, 1), (1, 2), (2, 3), (0, 8), (8, 9), (9, 10), (9, 11), (1, 4), (4, 5), (1, 6), (6, 7)]
  expect dragon.aurelia.anatomy.skeleton().bones == bones
  drawn = tab.bounding_boxes(css(each(".bone .edge", ".bone path:last-child")))
  expect drawn.size == bones.size
  for i, (a, b) in bones {
    expect middle(drawn[i]).x.is_near((buttons[a].x + buttons[b].x) / 2.0, 1.0)
    expect middle(drawn[i]).y.is_near((buttons[a].y + buttons[b].y) / 2.0, 1.0)
  }
}

test "on a small screen, the dragon's joints are all in view, apart, and big enough to tap" {
  set_time_limit(120s)
  tab = open_game()
  (width, height) = each((360, 640), (844, 390))
  tab.resize(width, height)
  choose(tab, "The Morning Stretch")
  expect not tab.overflows_horizontally(css("html"))
  boxes = dragon.aurelia.anatomy.joints.map(joint => tab.bounding_box(button_of(joint.name)))
  for i, box in boxes {
    expect box.width >= 30.0 and is_on_screen(box, F64(width), F64(height))
    for other in boxes[..i] { expect (box.x - other.x).hypot(box.y - other.y) >= box.width }
  }
}

test "on any screen, every stretch opens with each bend and each tag in plain sight" {
  set_time_limit(240s)
  tab = open_game()
  for stretch in series.all {
    choose(tab, stretch.title)
    tab.hover(css("h1"))
    for (width, height) in [
      (360, 640), (390, 800), (320, 568), (844, 390), (640, 360), (1280, 800),
    ] {
      tab.resize(width, height)
      expect hard_to_read(tab).map(fault => "{stretch.title}, {width} by {height}: {fault}") == []
    }
  }
}

test "on a phone, each bend and each tag stays in plain sight as the dragon is cracked" {
  set_time_limit(240s)
  tab = open_game()
  tab.resize(360, 640)
  tab.set_frame_rate(20)
  choose(tab, "The Morning Stretch")
  for joint in [9, 11, 10, 0, 8, 9, 10, 8, 6, 5, 3] {
    crack(tab, dragon.aurelia.anatomy.joints[joint].name)
    tab.hover(css("h1"))
    wait(2s)
    expect hard_to_read(tab) == []
  }

  expect tally(tab) == "11 12 9/12"
}

// The longest part of a bone that's clear of every button, and a pixel from every tag's box.
fn clear_length(from: Point, to: Point, buttons: [BoundingBox], tags: [BoundingBox]) -> F64 {
  var longest = 0.0, run = 0.0, along = 0.0
  while along < (to - from).length() {
    point = from + (to - from).with_length(along)
    is_clear = buttons.all(button => gap_to_button(point, button) > 0.0)
      and tags.all(tag => gap_to_box(point, tag) > 1.0)
    run = if is_clear { run + 0.25 } else { 0.0 }
    longest = max(longest, run)
    along += 0.25
  }

  longest
}

fn faults_on_phone(tab: BrowserTab, stretch: Stretch, width: Int, height: Int) -> List<Text> {
  (buttons, tags) =
    (tab.bounding_boxes(css(".stage .joint")), tab.bounding_boxes(css(".stage .tag")))
  expect buttons.size == stretch.puzzle.start.size and tags.size == buttons.size
  var found = List<Text>()
  for (a, b) in stretch.puzzle.skeleton.bones {
    length = clear_length(middle(buttons[a]), middle(buttons[b]), buttons, tags)
    if length < 8.0 { found.push("the bone from {a} to {b} shows for {length} px") }
  }

  // A tag touches its own button, and there's a gap between it and any other.
  for a, tag in tags {
    for b, button in buttons {
      gap = gap_between(button, tag)
      if a == b and gap > 0.0 or a != b and gap < 4.0 {
        found.push("tag {a} is {gap} px from button {b}")
      }
    }
  }

  if buttons.any(button => button.width < 34.0) { found.push("a button is too small") }
  for box in buttons + tags {
    if not is_on_screen(box, F64(width), F64(height)) { found.push("something is off the screen") }
  }

  found.map(fault => "{stretch.title}, {width} by {height}: {fault}")
}

test "on an upright phone, every stretch opens with each bone showing, and each tag by its button" {
  set_time_limit(240s)
  tab = open_game()
  var found = List<Text>()
  for stretch in series.all {
    choose(tab, stretch.title)
    tab.hover(css("h1"))
    for (width, height) in [
      (360, 640), (360, 800), (390, 664), (430, 640), (430, 932), (540, 720),
    ] {
      tab.resize(width, height)
      found.extend(faults_on_phone(tab, stretch, width, height))
    }
  }

  expect found == []
}

test "the bones still show all along the shortest way through The Morning Stretch" {
  set_time_limit(240s)
  stretch = series.with_id("dragon-4") else panic("there's no such stretch")
  tab = open_game()
  tab.resize(360, 640)
  tab.set_frame_rate(20)
  choose(tab, stretch.title)
  for joint in stretch.puzzle.tangle[1..].reversed() {
    crack(tab, stretch.creature.anatomy.joints[joint].name)
    tab.hover(css("h1"))
    wait(2s)
    expect faults_on_phone(tab, stretch, 360, 640) == []
  }
}
