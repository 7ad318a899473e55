// Plain geometry for the boxes that Chromium measures.
import test_tabs { BoundingBox }
import ./point { Point }

pub fn middle(box: BoundingBox) -> Point {
  Point(box.x + box.width / 2.0, box.y + box.height / 2.0)
}

pub fn gap_to_box(point: Point, box: BoundingBox) -> F64 {
  nearest = Point(point.x.clamp(box.x, box.x + box.width), point.y.clamp(box.y, box.y + box.height))
  (point - nearest).length()
}

pub fn gap_to_button(point: Point, button: BoundingBox) -> F64 {
  (point - middle(button)).length() - button.width / 2.0
}

// It's negative if the round button covers some of the box.
pub fn gap_between(button: BoundingBox, box: BoundingBox) -> F64 {
  gap_to_box(middle(button), box) - button.width / 2.0
}

pub fn is_on_screen(box: BoundingBox, width: F64, height: F64) -> Bool {
  box.x >= 0.0 and box.x + box.width <= width and box.y >= 0.0 and box.y + box.height <= height
}
