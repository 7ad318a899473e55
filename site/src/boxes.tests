// What tests work out from the boxes that Chromium measures.
import test_tabs { BoundingBox, BrowserTab, css }
import ./point { Point }

pub fn middle(box: BoundingBox) -> Point {
  Point(box.x + box.width / 2.0, box.y + box.height / 2.0)
}

pub fn gap_to_box(point: Point, box: BoundingBox) -> F64 {
  nearest = Point(point.x.clamp(box.x, box.x + box.width), point.y.clamp(box.y, box.y + box.height))
  (point - nearest).length()
}

pub fn gap_to_button(point: Point, button: BoundingBox) -> F64 {
  (point - middle(button)).length() - button.width / 2.0
}

// It's negative if the round button covers some of the box.
pub fn gap_between(button: BoundingBox, box: BoundingBox) -> F64 {
  gap_to_box(middle(button), box) - button.width / 2.0
}

pub fn is_on_screen(box: BoundingBox, width: F64, height: F64) -> Bool {
  box.x >= 0.0 and box.x + box.width <= width and box.y >= 0.0 and box.y + box.height <= height
}

// The joints whose bend or tag is under some part of another joint, or whose tag is off the screen.
pub fn hard_to_read(tab: BrowserTab) -> List<Text> {
  screen = tab.bounding_box(css(".scene"))
  buttons = tab.bounding_boxes(css(".stage .joint"))
  (bends, tags) = (tab.bounding_boxes(css(".stage .bend")), tab.bounding_boxes(css(".stage .tag")))
  var faults = List<Text>()
  for a, tag in tags {
    if not is_on_screen(tag, screen.width, screen.height) {
      faults.push("tag {a} is off the screen")
    }

    if number_on(tag).overlaps(bends[a]) { faults.push("tag {a} covers its own bend") }
    for b, button in buttons {
      if a == b { continue }
      if tag.overlaps(bends[b]) { faults.push("tag {a} covers bend {b}") }
      if number_on(tag).overlaps(tags[b]) { faults.push("tag {b} covers tag {a}") }
      if gap_between(button, number_on(tag)) < 0.0 { faults.push("button {b} covers tag {a}") }
      if gap_between(button, bends[a]) < 0.0 { faults.push("button {b} covers bend {a}") }
    }
  }

  faults
}

// A tag is tilted and has round corners, so its box is larger than it is. Its number is in this
// part.
fn number_on(tag: BoundingBox) -> BoundingBox {
  BoundingBox {
    x: tag.x + tag.width * 0.15,
    y: tag.y + tag.height * 0.15,
    width: tag.width * 0.7,
    height: tag.height * 0.7,
  }
}

// At 360 by 640, nothing has to be scrolled to, and each button is big enough for a finger.
pub fn expect_all_in_reach(tab: BrowserTab) {
  expect tab.bounding_box(css(".scene")).height == 640.0
  expect not tab.overflows_horizontally(css("html, .panel, .controls, .controls button"))
  for box in tab.bounding_boxes(css(".scene button, .scene input")) {
    expect box.width >= 30.0 and box.height >= 30.0 and box.x >= 0.0 and box.x + box.width <= 360.0
  }
}
