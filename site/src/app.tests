import test_tabs { css, open_tab, role }
import ./player {
  bends, button_of, choose, crack, deal, finish_by_hints, follow_hint, is_sound_on, open_game,
  status, tags, tally, title,
}

with test_tabs

// Pip's joints are listed as belly, neck and tail, and the belly adjoins the other two.

test "each joint shows its bend, the bend that it wants and its limit" {
  tab = open_game()
  expect bends(tab) == "+2 −2 +2" and tags(tab) == "0 +2 ✓"
  expect tab.is_visible("Belly: +2, wants 0, limit 4")
    and tab.is_visible("Tail: +2, as pictured, limit 3")
  expect tab.count(css(".stage .notch")) == 10 and tab.count(css(".stage .notch.filled")) == 6
  expect tab.texts(css(".positive .bend")) == ["+2", "+2"]
  expect tab.texts(css(".negative .bend")) == ["−2"]
  expect tab.count(css(".bone")) == 2
}

test "a crack passes its bend on, and a second crack restores the pose" {
  tab = open_game()
  crack(tab, "Tail")
  expect bends(tab) == "+4 −2 −2" and tags(tab) == "0 +2 +2"
  crack(tab, "Tail")
  expect bends(tab) == "+2 −2 +2"
}

test "a refused crack marks the joint that would break, until the next crack" {
  tab = open_game()
  crack(tab, "Belly")
  expect bends(tab) == "+2 −2 +2"
  expect tab.count(css(".marked")) == 1 and tab.count(button_of("Tail", ".marked")) == 1
  expect status(tab) == "Ouch! That would bend the tail to +4, past its limit of 3."
  crack(tab, "Tail")
  expect tab.count(css(".marked")) == 0
}

test "the first lesson doesn't call the neck a minus once it's a plus" {
  tab = open_game()
  for joint in ["Tail", "Neck"] { crack(tab, joint) }
  expect bends(tab) == "+2 +2 −2"
  expect status(tab).starts_with("Help Pip") and not status(tab).contains("−2")
}

test "reaching the stretch wakes the creature" {
  tab = open_game()
  crack(tab, "Neck")
  expect status(tab) == "Pip is up in 1 crack! It can’t be done in fewer."
  expect tab.is_visible(role(:img, "3 of 3 stars")) and tab.is_disabled("Undo")
  expect tab.count(css(".stage .joint")) == 0
}

test "the card pictures the stretch, and counts the cracks" {
  tab = open_game()
  expect title(tab) == "Chin Up" and tab.texts(css(".picture text")) == ["0", "+2", "+2"]
  expect tally(tab) == "0 1 1/3"
  crack(tab, "Belly")
  expect tally(tab) == "0 1 1/3"
  crack(tab, "Tail")
  expect tally(tab) == "1 1 0/3"
}

test "Undo takes back one crack, and Restart takes back them all" {
  tab = open_game()
  expect tab.is_disabled("Undo") and tab.is_disabled("Restart")
  crack(tab, "Tail")
  crack(tab, "Neck")
  expect bends(tab) == "+2 +2 −2" and tally(tab) == "2 1 1/3"
  tab.click("Undo")
  expect bends(tab) == "+4 −2 −2" and tally(tab) == "1 1 0/3"
  crack(tab, "Neck")
  tab.click("Restart")
  expect bends(tab) == "+2 −2 +2" and tally(tab) == "0 1 1/3"
}

test "a longer way earns fewer stars, and Next goes on to a fresh stretch" {
  tab = open_game()
  for joint in ["Tail", "Neck", "Tail"] { crack(tab, joint) }
  expect status(tab) == "Pip is up in 3 cracks! It can be done in 1."
  expect tab.is_visible(role(:img, "2 of 3 stars")) and tab.is_focused("Next")
  tab.click("Next")
  expect title(tab) == "Little Crescent" and bends(tab) == "+3 −2 −2" and tally(tab) == "0 3 0/3"
}

test "a hint points at a joint until the pose changes, and costs the third star" {
  tab = open_game()
  crack(tab, "Belly")
  tab.click("Hint")
  expect status(tab) == "Crack the neck. The stretch is 1 crack away."
  expect tab.count(button_of("Neck", ".hinted")) == 1 and tab.count(css(".marked")) == 0
  crack(tab, "Tail")
  expect tab.count(css(".hinted")) == 0
  tab.click("Undo")
  crack(tab, "Neck")
  expect status(tab) == "Pip is up in 1 crack! Do it with no hint for the third star."
  expect tab.is_visible(role(:img, "2 of 3 stars")) and tab.is_disabled("Hint")
  tab.click("Restart")
  tab.click("Hint")
  tab.click("Restart")
  expect tab.count(css(".hinted")) == 0
  crack(tab, "Neck")
  expect tab.is_visible(role(:img, "3 of 3 stars"))
}

test "a hint counts from as far as 14 cracks off, and beyond that it leads back" {
  tab = open_game()
  choose(tab, "Moon Howl")
  for joint in ["Middle tail", "Low tail", "Neck", "Chest", "Hips", "High tail"] {
    crack(tab, joint)
  }

  tab.click("Hint")
  expect status(tab)
    == "The stretch is a long way off. Crack the high tail to head back, or restart."
  tab.click(css(".hinted"))
  for left in reverse 1..=14 {
    tab.click("Hint")
    expect status(tab).contains("The stretch is {left} crack")
    tab.click(css(".hinted"))
  }

  expect tab.is_visible("Next")
}

test "the hardest stretch can be finished by hints alone" {
  tab = open_game()
  choose(tab, "The Morning Stretch")
  for _ in 0..12 { follow_hint(tab) }
  expect tally(tab) == "12 12 12/12"
}

test "a round plays with the sound on, and sound that's turned off stays off after a reload" {
  tab = open_tab("/")
  expect is_sound_on(tab)
  for joint in ["Belly", "Tail", "Tail", "Neck"] { crack(tab, joint) }
  expect tab.is_visible(role(:img, "3 of 3 stars"))
  tab.click("Sound")
  tab.reload()
  expect not is_sound_on(tab)
}

test "the help works through a crack, and keeps its keys from the game" {
  tab = open_game()
  crack(tab, "Tail")
  tab.click("How to play")
  expect tab.texts(css(".example .bend")) == ["+3", "−2", "+1", "+1", "+2", "−1"]
  tab.press("r")
  tab.click("Close")
  expect tab.count(css("dialog")) == 0 and bends(tab) == "+4 −2 −2"
}

test "the keyboard alone can crack, undo, restart, ask for a hint and go on" {
  tab = open_game()
  tab.focus(button_of("Tail"))
  tab.press("enter")
  tab.press("shift+tab")
  tab.press("space")
  expect bends(tab) == "+2 +2 −2"
  tab.press("u")
  expect bends(tab) == "+4 −2 −2"
  tab.press("r")
  tab.press("h")
  expect bends(tab) == "+2 −2 +2" and tab.count(css(".hinted")) == 1
  tab.press("enter")
  tab.press("u")
  expect tally(tab) == "1 1 3/3"
  tab.press("enter")
  expect title(tab) == "Little Crescent"
  tab.press("c")
  expect tab.is_visible("Who’s still asleep?")
}

test "a second Enter on Next does nothing, and one Tab then reaches the first joint" {
  tab = open_game()
  tab.press_in(button_of("Neck"), "enter")
  tab.press("enter")
  tab.press("enter")
  expect title(tab) == "Little Crescent" and tally(tab) == "0 3 0/3"
  expect tab.is_disabled("Restart") and tab.count(css(".marked, .hinted, .coming")) == 0
  tab.press("tab")
  expect tab.is_focused(button_of("Belly"))
}

test "one Tab reaches the first joint after Next deals more random kinks, too" {
  tab = open_game()
  deal(tab, "Momiji")
  finish_by_hints(tab)
  tab.click("Next")
  tab.press("tab")
  expect tab.is_focused(button_of("Hips"))
}

test "no run of random presses breaks the page" {
  set_time_limit(120s)
  open_game().run_random_steps(120)
}

test "a crack that would break several joints marks them all" {
  tab = open_game()
  choose(tab, "The Morning Stretch")
  crack(tab, "Chest")
  expect status(tab) == "Ouch! That would bend the neck and left elbow past their limits."
  expect tab.texts(css(".marked .bend")) == ["+3", "+3"] and tally(tab) == "0 12 1/12"
}

test "a straight joint says so, and isn't counted" {
  tab = open_game()
  choose(tab, "Looking for Breakfast")
  crack(tab, "Middle nape")
  expect status(tab) == "The middle nape is straight, so there’s nothing to crack."
  expect bends(tab) == "+3 −4 +3 0 0 −3 −4 +2 −1" and tally(tab) == "0 8 0/9"
}

test "a fork passes its bend down every branch" {
  tab = open_game()
  choose(tab, "Rising Wave")
  crack(tab, "Fork")
  expect bends(tab) == "+2 −3 +2 +2 +1 +1" and tags(tab) == "+1 +1 +1 +1 ✓ ✓"
}
