import test_tabs { BrowserTab, css, wait }
import ./player { begin_making, choose, crack, open_game }
import ./series

with test_tabs

fn head(tab: BrowserTab, drawing: Str) -> Text {
  tab.attribute(css("{drawing} .head"), "transform") else panic("the head has no place")
}

test "the body swings with a ripple of pops, and ends in the pictured pose" {
  tab = open_game()
  start = head(tab, ".figure")
  expect start != head(tab, ".picture") and tab.count(css(".snore")) == 1
  crack(tab, "Neck")
  wait(300ms)
  expect tab.count(css(".burst")) == 3
  expect head(tab, ".figure") != start and head(tab, ".figure") != head(tab, ".picture")
  wait(3s)
  expect tab.count(css(".burst")) == 0 and tab.count(css(".snore")) == 0

  // The neck's bend of 2 turns Pip's head back by 32 degrees, about the joint at (16, -92).
  for drawing in [".figure", ".picture", ".silhouette"] {
    expect head(tab, drawing) == "translate(-9.0 -166.0) rotate(-32.0)"
  }
}

test "a second crack in the middle of the swing, or a refused one, leaves the body where it was" {
  tab = open_game()
  start = head(tab, ".figure")
  crack(tab, "Tail")
  wait(120ms)
  crack(tab, "Tail")
  crack(tab, "Belly")
  expect tab.count(css(".figure .wincing")) == 1
  wait(3s)
  expect head(tab, ".figure") == start
}

test "going on in the middle of the swing shows the next stretch at rest" {
  tab = open_game()
  crack(tab, "Neck")
  wait(100ms)
  tab.click("Next")
  next = head(tab, ".figure")
  wait(3s)
  expect head(tab, ".figure") == next and tab.count(css(".burst")) == 0
}

test "with reduced motion, a crack goes straight to its pose with no pops" {
  tab = open_game()
  tab.set_reduced_motion(true)
  crack(tab, "Neck")
  wait(50ms)
  expect head(tab, ".figure") == head(tab, ".picture") and tab.count(css(".burst")) == 0
}

fn is_sun_up(tab: BrowserTab) -> Bool { tab.attribute(css(".sky"), "style") == "--dawn: 1;" }

test "the sun is up only for the stretch, and Restart puts the creature and the sky back" {
  tab = open_game()
  (start, night) = (head(tab, ".figure"), tab.attribute(css(".sky"), "style"))
  expect not is_sun_up(tab)
  crack(tab, "Neck")
  wait(3s)
  expect is_sun_up(tab)
  tab.click("Restart")
  wait(3s)
  expect head(tab, ".figure") == start and tab.attribute(css(".sky"), "style") == night
}

fn view_box(tab: BrowserTab) -> Text? { tab.attribute(css(".figure"), "viewBox") }

test "a phone comes closer than a desktop does, until the stretch is reached" {
  stretch = series.with_id("dragon-1") else panic("there's no such stretch")
  tab = open_game()
  tab.set_reduced_motion(true)
  choose(tab, stretch.title)
  whole = view_box(tab)
  tab.resize(360, 640)
  expect view_box(tab) != whole
  for joint in stretch.puzzle.tangle.reversed() {
    crack(tab, stretch.creature.anatomy.joints[joint].name)
    wait(100ms)
  }

  expect tab.is_visible("Next") and view_box(tab) == whole
}

fn mood(tab: BrowserTab) -> Text {
  moods: List<Text> = ["asleep", "drowsy", "wincing", "awake"]
  moods.filter(one => tab.count(css(".figure .{one}")) > 0).join(" ")
}

test "a draft is awake only while it's posed, and a phone doesn't draw back at its picture" {
  tab = open_game()
  tab.resize(360, 640)
  begin_making(tab, "Aurelia")
  close_up = view_box(tab)
  expect mood(tab) == "awake" and is_sun_up(tab)
  tab.click("Kink it up")
  expect mood(tab) == "asleep" and not is_sun_up(tab) and view_box(tab) == close_up
  crack(tab, "Nape")
  expect mood(tab) == "drowsy"
  tab.click("Undo")
  expect mood(tab) == "asleep"
  wait(3s)
  expect view_box(tab) == close_up
  tab.resize(1280, 800)
  expect view_box(tab) != close_up
}
