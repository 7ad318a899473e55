import test_tabs { BrowserTab, css, role, wait }
import ./boxes { expect_all_in_reach, hard_to_read }
import ./creatures/dragon
import ./player {
  begin_making, bends, button_of, choose, church_mouse, copy_link, crack, draft_for_pip,
  follow_hint, kink, open_game, own_list, pose, readiness, save, status, tags, tally, title, total,
}

with test_tabs

// Pip's joints are listed as belly, neck and tail.

test "a stretch is posed, kinked up, named, saved and played" {
  tab = open_game()
  begin_making(tab, "Pip")
  expect bends(tab) == "0 +2 +2"
  crack(tab, "Neck")
  for _ in 0..2 { tab.click("Raise Neck") }
  expect bends(tab) == "0 +3 +2" and status(tab).starts_with("The neck is at its limit of 3")
  pose(tab, [1, 1, 1])
  tab.click("Kink it up")
  expect kink(tab, ["Belly", "Neck", "Belly", "Neck"]) == ["1", "2", "3", "2"]
  tab.reload()
  expect bends(tab) == "−2 +1 +3" and tally(tab) == "4 2" and tags(tab) == "+1 ✓ +1"
  tab.type("Title", "Church mouse")
  expect tab.count(css("dialog")) == 0 and tab.stored(:local, "is_muted") == "true"
  tab.click("Save")
  expect title(tab) == "Church mouse" and bends(tab) == "−2 +1 +3" and tally(tab) == "0 2 1/3"
  expect copy_link(tab) == church_mouse()
  for joint in ["Belly", "Neck"] { crack(tab, joint) }
  expect own_list(tab) == ["Church mouse, 3 stars"] and total(tab) == "0/72"
}

test "a draft at its picture can't be saved and finishes nothing, and Cancel goes back to the round" {
  tab = open_game()
  choose(tab, "Little Crescent")
  crack(tab, "Neck")
  draft_for_pip(tab, [0, 2, 2], [])
  expect tab.is_disabled("Save") and tally(tab) == "0 0"
  expect kink(tab, ["Neck", "Belly"]) == ["1", "1"] and bends(tab) == "+2 −2 +2"
  expect tab.count(css(".marked")) == 1 and tab.is_visible(button_of("Tail", ".marked"))
  expect status(tab) == "Ouch! That would bend the tail to +4, past its limit of 3."
  tab.click("Back")
  expect bends(tab) == "0 +2 +2" and tab.count(css(".marked")) == 0
  pose(tab, [1, 1, 1])
  tab.click("Kink it up")
  expect bends(tab) == "+1 +1 +1" and tally(tab) == "0 0" and tab.is_disabled("Undo")
  _ = kink(tab, ["Belly", "Neck", "Belly", "Neck", "Belly", "Neck"])
  expect bends(tab) == "+1 +1 +1" and tally(tab) == "6 0" and tab.count(css(".victory")) == 0
  expect readiness(tab) == "Can’t save: the start is the same as the picture."
  tab.press_in("Title", "enter")
  tab.click("Cancel")
  expect title(tab) == "Little Crescent" and bends(tab) == "+1 +2 −2" and tally(tab) == "1 3 1/3"
  expect own_list(tab) == [] and total(tab) == "0/72"
}

test "going back keeps the kinks and the title, until a bend really changes" {
  tab = open_game()
  draft_for_pip(tab, [0, 3, 2], ["Neck"])
  tab.type("Title", "Yawn")
  tab.click("Back")
  tab.click("Raise Neck")
  tab.press("u")
  tab.click("Kink it up")
  expect bends(tab) == "+3 −3 +2" and tally(tab) == "1 1" and tab.value("Title") == "Yawn"
}

test "par keeps within the limits, and a blank title is Untitled" {
  tab = open_game()
  draft_for_pip(tab, [-3, -1, 1], ["Tail", "Belly", "Tail", "Neck", "Belly", "Neck"])
  expect bends(tab) == "+3 +1 −1" and tally(tab) == "6 6"
  tab.type("Title", "W".repeat(31))
  expect tab.is_disabled("Save")
    and readiness(tab) == "Can’t save: the title is over 30 characters."
  save(tab, "   ")
  expect title(tab) == "Untitled" and tally(tab) == "0 6 0/3"
}

test "a par over 14 can't be saved, and a par of 14 reaches a friend with its title as typed" {
  set_time_limit(120s)
  typed = "<b>Zoë & 🐉 #1?</b>"
  tab = open_game()
  begin_making(tab, "Aurelia")
  pose(tab, [-1, 1, -1, 3, 2, 1, 2, 1, 1, 2, 1, -2])
  tab.click("Kink it up")
  pars = kink(tab, [
    "Neck", "Nape", "Left wrist", "Right elbow", "Tail", "Upper prong", "Fork", "Tail", "Hips",
    "Upper prong", "Lower prong", "Fork", "Right wrist", "Tail", "Upper prong",
  ])
  expect pars[11..] == ["12", "13", "14", "over 14"]
  expect tab.is_disabled("Save") and readiness(tab) == "Can’t save: par is over 14. Undo a crack."
  tab.click("Undo")
  save(tab, typed)
  friend = open_game(copy_link(tab), browser: "friend")
  expect title(friend) == typed
    and tally(friend).starts_with("0 14 ")
    and bends(friend) == bends(tab)
  for _ in 0..14 { follow_hint(friend) }
  expect friend.is_visible(role(:img, "2 of 3 stars")) and own_list(friend) == ["{typed}, 2 stars"]
}

test "making a stretch that's already there opens it, with its title and its round" {
  tab = open_game(church_mouse())
  crack(tab, "Neck")
  if each(false, true) { choose(tab, "Chin Up") }
  draft_for_pip(tab, [1, 1, 1], ["Neck", "Belly"])
  save(tab, "Copycat")
  expect title(tab) == "Church mouse" and bends(tab) == "−1 −1 +3" and tally(tab) == "1 2 0/3"
  expect own_list(tab) == ["Church mouse under way, 0 stars"]
}

test "the creature moves as it's posed, and a draft's cracks are previewed" {
  tab = open_game()
  begin_making(tab, "Pip")
  before = tab.attribute(css(".figure .head"), "transform")
  pose(tab, [1, 1, 1])
  wait(3s)
  after = tab.attribute(css(".figure .head"), "transform")
  expect after != before and after == tab.attribute(css(".picture .head"), "transform")
  tab.click("Kink it up")
  tab.hover(button_of("Belly"))
  expect tab.texts(css(".coming")) == ["→ −1", "→ +2", "→ +2"]
}

test "the keys alone make a stretch, and never touch the round that waits" {
  tab = open_game()
  crack(tab, "Tail")
  tab.press("c")
  tab.press_in("Make your own for Pip", "enter")
  for key in "tab up tab down tab down down up r h u tab tab tab tab tab tab enter".split(' ') {
    tab.press(key)
  }

  expect bends(tab) == "+1 +1 +1" and title(tab) == "Kink it up"
  for key in "tab enter u tab space shift+tab enter r h up tab tab tab".split(' ') {
    tab.press(key)
  }

  expect bends(tab) == "−2 +1 +3" and tab.is_focused("Title")
  tab.press("enter")
  expect title(tab) == "Untitled" and tally(tab) == "0 2 1/3"
  choose(tab, "Chin Up")
  expect tally(tab) == "1 1 0/3"
  expect tab.stored(:local, "round/hatchling-1") == `{"cracks":[2],"was_hinted":false}`
}

test "Cancel brings back a round's hint, its marks or its finish" {
  tab = open_game()
  tab.click("Hint")
  crack(tab, each("Belly", "Neck"))
  before = tab.screen()
  begin_making(tab, "Aurelia")
  tab.click("Kink it up")
  expect tab.count(css(".hinted, .marked, .victory")) == 0 and tab.count(css(".joint")) == 12
  crack(tab, "Lower prong")
  tab.click("Cancel")
  expect tab.screen() == before
}

test "the help tells of making, stiffening and sharing, and leaves a draft as it was" {
  tab = open_game()
  draft_for_pip(tab, [0, 2, 2], ["Neck"])
  tab.press("?")
  expect tab.has_text(css(".help"), "Make your own.") and tab.has_text(css(".help"), "Copy link")
  expect tab.has_text(css(".help"), "Stiffen a joint.")
  tab.press("escape")
  expect title(tab) == "Kink it up" and tally(tab) == "1 1"
}

fn question(tab: BrowserTab) -> Text { tab.texts(css(".confirm h2")).join(" ") }

test "Make your own asks before it replaces a draft that's set aside" {
  tab = open_game()
  begin_making(tab, "Aurelia")
  crack(tab, "Hips")
  tab.click("Stiffen Hips")
  tab.click("Kink it up")
  _ = kink(tab, ["Tail", "Nape"])
  tab.type("Title", "Mine")
  choose(tab, "Chin Up")
  begin_making(tab, "Pip")
  expect question(tab) == "Replace your draft for Aurelia?"
  tab.click("No, keep it")
  tab.click("Go on with your draft")
  expect tab.value("Title") == "Mine" and tally(tab) == "2 2"
  expect tab.is_visible(button_of("Hips", "[aria-label$='stiff, limit 4']"))

  begin_making(tab, "Aurelia")
  expect question(tab) == "Replace your draft for Aurelia?"
  tab.click("Yes, replace it")
  expect title(tab) == "Pose the picture" and tab.count(css("dialog, .stiff")) == 0
  expect tab.is_focused(css("#stage"))
  tab.click("Kink it up")
  expect tab.value("Title") == "" and tally(tab) == "0 0"
}

test "Make your own doesn't ask about an untouched draft, and Escape keeps one that's open" {
  tab = open_game()
  begin_making(tab, "Aurelia")
  begin_making(tab, "Pip")
  expect tab.count(css("dialog")) == 0 and bends(tab) == "0 +2 +2"
  tab.click("Raise Belly")
  tab.reload()
  begin_making(tab, "Nerissa")
  expect question(tab) == "Replace your draft for Pip?"
  tab.press("escape")
  expect question(tab) == "" and tab.is_visible(css(".gallery")) and bends(tab) == "+1 +2 +2"
}

test "a picture, a limit, a kink or a title is work by itself, until it's put back" {
  work = each("picture", "limit", "kink", "title")
  tab = open_game()
  begin_making(tab, "Pip")
  if work == "kink" or work == "title" { tab.click("Kink it up") }
  for is_put_back in [false, true] {
    match work {
      "picture" => tab.click(if is_put_back { "Lower Belly" } else { "Raise Belly" })
      "limit" => tab.click(if is_put_back { "Loosen Belly" } else { "Stiffen Belly" })
      "kink" => crack(tab, "Tail")
      else => tab.type("Title", if is_put_back { "" } else { " " })
    }

    begin_making(tab, "Momiji")
    expect (question(tab) == "") == is_put_back
    if not is_put_back {
      tab.click("No, keep it")
      tab.click("Close")
    }
  }

  expect tab.is_visible("Momiji · step 1 of 2")
}

test "on a phone, a finger can make a stretch, with the dragon bent as far as it goes" {
  set_time_limit(240s)
  signs: List<Int> = each([1; 12], [-1; 12], [1, -1, -1, -1, 1, 1, 1, 1, 1, 1, -1, 1])
  joints = dragon.aurelia.anatomy.joints
  tab = open_game()
  tab.resize(360, 640)
  tab.set_reduced_motion(true)
  begin_making(tab, "Aurelia")
  pose(tab, List.filled_by(12, i => signs[i] * joints[i].limit))
  expect_all_in_reach(tab)
  for joint in joints {
    tab.tap(button_of(joint.name))
    expect tab.is_visible("Raise {joint.name}")
  }

  // This leaves the nape room to be cracked.
  tab.tap(button_of("Neck"))
  for _ in 0..3 {
    tab.tap(if signs[2] > 0 { "Lower Neck" } else { "Raise Neck" })
  }

  tab.tap("Kink it up")
  tab.tap(button_of("Nape"))
  wait(100ms)
  expect tally(tab) == "1 1" and hard_to_read(tab) == []
  expect_all_in_reach(tab)

  start = bends(tab)
  tab.type("Title", "W".repeat(30))
  tab.tap("Save")
  expect bends(tab) == start and hard_to_read(tab) == []
  expect_all_in_reach(tab)
}
