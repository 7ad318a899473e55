// Measures, in Chromium's pixels, what an upright phone shows of a skeleton.
import test_tabs { BoundingBox, BrowserTab, css, wait }
import ./boxes { gap_between, gap_to_box, gap_to_button, is_on_screen, middle }
import ./levels { Level }
import ./player { choose, crack, open_game }
import ./point { Point }

with test_tabs

// The longest part of a bone that's clear of every button, and a pixel from every tag's box.
fn clear_length(from: Point, to: Point, buttons: [BoundingBox], tags: [BoundingBox]) -> F64 {
  var longest = 0.0, run = 0.0, along = 0.0
  while along < (to - from).length() {
    point = from + (to - from).with_length(along)
    is_clear = buttons.all(button => gap_to_button(point, button) > 0.0)
      and tags.all(tag => gap_to_box(point, tag) > 1.0)
    run = if is_clear { run + 0.25 } else { 0.0 }
    longest = max(longest, run)
    along += 0.25
  }

  longest
}

fn faults(tab: BrowserTab, level: Level, width: Int, height: Int) -> List<Text> {
  (buttons, tags) =
    (tab.bounding_boxes(css(".stage .joint")), tab.bounding_boxes(css(".stage .tag")))
  expect buttons.size == level.puzzle.start.size and tags.size == buttons.size
  var found = List<Text>()
  for (a, b) in level.puzzle.skeleton.bones {
    length = clear_length(middle(buttons[a]), middle(buttons[b]), buttons, tags)
    if length < 8.0 { found.push("the bone from {a} to {b} shows for {length} px") }
  }

  // A tag touches its own button, and there's a gap between it and any other.
  for a, tag in tags {
    for b, button in buttons {
      gap = gap_between(button, tag)
      if a == b and gap > 0.0 or a != b and gap < 4.0 {
        found.push("tag {a} is {gap} px from button {b}")
      }
    }
  }

  if buttons.any(button => button.width < 34.0) { found.push("a button is too small") }
  for box in buttons + tags {
    if not is_on_screen(box, F64(width), F64(height)) { found.push("something is off the screen") }
  }

  found.map(fault => "{level.title}, {width} by {height}: {fault}")
}

test "on an upright phone, every stretch opens with each bone showing, and each tag by its button" {
  set_time_limit(240s)
  tab = open_game()
  var found = List<Text>()
  for level in levels.all {
    choose(tab, level.title)
    tab.hover(css("h1"))
    for (width, height) in [
      (360, 640), (360, 800), (390, 664), (430, 640), (430, 932), (540, 720),
    ] {
      tab.resize(width, height)
      found.extend(faults(tab, level, width, height))
    }
  }

  expect found == []
}

test "the bones still show all along the shortest way through The Morning Stretch" {
  set_time_limit(240s)
  level = levels.with_id("dragon-4") else panic("there's no such stretch")
  tab = open_game()
  tab.resize(360, 640)
  tab.set_frame_rate(20)
  choose(tab, level.title)
  for joint in level.puzzle.tangle[1..].reversed() {
    crack(tab, level.creature.anatomy.joints[joint].name)
    tab.hover(css("h1"))
    wait(2s)
    expect faults(tab, level, 360, 640) == []
  }
}

fn view_box(tab: BrowserTab) -> Text? { tab.attribute(css(".figure"), "viewBox") }

test "a phone comes closer than a desktop does, until the stretch is reached" {
  level = levels.with_id("dragon-1") else panic("there's no such stretch")
  tab = open_game()
  tab.set_reduced_motion(true)
  choose(tab, level.title)
  whole = view_box(tab)
  tab.resize(360, 640)
  expect view_box(tab) != whole
  for joint in level.puzzle.tangle.reversed() {
    crack(tab, level.creature.anatomy.joints[joint].name)
    wait(100ms)
  }

  expect tab.is_visible("Next") and view_box(tab) == whole
}
