// Previews of a crack, by the pointer, the focus or a held finger.
import test_tabs { BrowserTab, css, open_blank_tab, role, wait }
import ./boxes { middle }
import ./player { begin_making, bends, button_of, choose, crack, open_game, status, tally }

with test_tabs

test "pointing at a joint previews its crack, and flags a bend that would go too far" {
  tab = open_game()
  tab.hover(button_of("Belly"))
  expect tab.texts(css(".coming")) == ["→ −2", "→ 0", "→ +4"]
  expect tab.texts(css(".too-far")) == ["→ +4"] and tab.count(css(".bone.lit")) == 2
  tab.hover(button_of("Neck"))
  expect tab.texts(css(".coming.right")) == ["→ 0", "→ +2"] and tab.count(css(".bone.lit")) == 1
  tab.hover(css("h1"))
  expect tab.count(css(".coming")) == 0
}

test "each preview sits on the top of its own joint" {
  tab = open_game()
  choose(tab, "The Morning Stretch")
  tab.hover(button_of("Fork"))
  wait(1s)

  // The tail, the fork and its two prongs are the dragon's last four joints.
  (buttons, previews) =
    (tab.bounding_boxes(css(".stage .joint"))[8..], tab.bounding_boxes(css(".coming")))
  expect previews.size == 4
  for i, preview in previews {
    expect middle(preview).x.is_near(middle(buttons[i]).x, 1.0)
    expect buttons[i].y <= preview.y + preview.height <= buttons[i].y + buttons[i].height * 0.2
  }
}

test "a preview goes with the crack, and doesn't follow to a creature with fewer joints" {
  tab = open_game()
  choose(tab, "Wings Wide")
  crack(tab, "Lower prong")
  expect tab.count(css(".coming")) == 0
  tab.focus(button_of("Upper prong"))
  expect tab.count(css(".coming")) == 2
  choose(tab, "Chin Up")
  expect tab.count(css(".coming")) == 0 and tab.count(css(".joint")) == 3
}

test "Restart puts a preview away" {
  tab = open_game()
  crack(tab, "Tail")
  tab.focus(button_of("Neck"))
  expect tab.count(css(".coming")) == 2
  tab.press("r")
  expect tab.count(css(".coming")) == 0
}

fn open_phone() -> BrowserTab {
  tab = open_blank_tab()
  tab.add_touch_screen()
  tab.resize(360, 640)
  tab.store(:local, "is_muted", "true")
  tab.visit("/")
  tab
}

fn previews(tab: BrowserTab) -> Text { tab.texts(css(".coming")).join(" ") }

test "a held finger previews a crack, lifting it changes nothing, and a tap still cracks" {
  tab = open_phone()
  tab.finger_down(button_of("Belly"), 20.0, 20.0)
  wait(1s)
  expect previews(tab) == "→ −2 → 0 → +4" and tab.texts(css(".too-far")) == ["→ +4"]
  tab.finger_up()
  expect previews(tab) == "" and bends(tab) == "+2 −2 +2" and tally(tab) == "0 1 1/3"
  expect tab.count(css(".marked")) == 0 and status(tab).starts_with("Help Pip")
  tab.tap(button_of("Neck"))
  expect tab.is_visible(role(:img, "3 of 3 stars"))
}

test "a press is a hold from half a second on, and a tap before that" {
  (time, shown, after) = each((450ms, "", "+4 −2 −2"), (550ms, "→ +4 → −2", "+2 −2 +2"))
  tab = open_phone()
  tab.finger_down(button_of("Tail"), 20.0, 20.0)
  wait(time)
  expect previews(tab) == shown
  tab.finger_up()
  wait(1s)
  expect previews(tab) == "" and bends(tab) == after
}

test "a hold outlasts a drift and a second finger, and ends if the touch is interrupted" {
  tab = open_phone()
  tab.finger_down(button_of("Tail"), 20.0, 20.0)
  wait(1s)
  tab.finger_move(button_of("Tail"), 20.0, 80.0)
  tab.finger_down(button_of("Neck"), 20.0, 20.0, finger: 2)
  tab.finger_up(finger: 2)
  expect previews(tab) == "→ +4 → −2"
  tab.cancel_touch()
  expect previews(tab) == "" and bends(tab) == "+2 −2 +2"
}

test "after a hold, a key or a mouse still cracks" {
  tab = open_phone()
  tab.finger_down(button_of("Tail"), 20.0, 20.0)
  wait(1s)
  tab.finger_up()
  if each(false, true) { tab.press_in(button_of("Tail"), "enter") } else { crack(tab, "Tail") }
  expect bends(tab) == "+4 −2 −2"
}

test "a slow click of a mouse is still a click" {
  tab = open_phone()
  tab.hover(button_of("Tail"))
  tab.pointer_down()
  wait(1s)
  tab.pointer_up()
  expect bends(tab) == "+4 −2 −2"
}

test "a hold doesn't follow to a creature with fewer joints" {
  tab = open_phone()
  choose(tab, "Wings Wide")
  tab.finger_down(button_of("Lower prong"), 17.0, 17.0)
  wait(each(100ms, 1s))
  tab.press("c")
  tab.press_in(css(".den:first-child button:first-of-type"), "enter")
  wait(1s)
  expect previews(tab) == "" and bends(tab) == "+2 −2 +2"
}

test "a held finger previews a draft's crack too" {
  tab = open_phone()
  begin_making(tab, "Pip")
  tab.tap("Kink it up")
  tab.finger_down(button_of("Neck"), 20.0, 20.0)
  wait(1s)
  expect previews(tab) == "→ +2 → −2"
  tab.finger_up()
  expect previews(tab) == "" and tally(tab) == "0 0"
}

test "the help tells of holding" {
  tab = open_phone()
  tab.tap("How to play")
  expect tab.has_text(css(".help"), "hold a finger on it for half a second")
}
