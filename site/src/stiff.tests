// Pip's joints are listed as belly, neck and tail.
import json
import test_tabs { BrowserTab, css, role }
import ./boxes { expect_all_in_reach, hard_to_read }
import ./creatures/hatchling
import ./player {
  begin_making, bends, button_of, choose, church_mouse_id, copy_link, crack, deal, draft_for_pip,
  kink, limits, link_to, open_game, own_list, pose, readiness, save, sore_belly, status, tally,
  tap_joint, title,
}

with test_tabs

test "each limit may be from 1 to the usual one" {
  for belly in -1..=5 {
    for tail in -1..=4 {
      skeleton = skeleton_for(hatchling.pip.anatomy, some([belly, 3, tail]))
      if 1 <= belly <= 4 and 1 <= tail <= 3 {
        expect skeleton == Skeleton { limits: [belly, 3, tail], bones: [(0, 1), (0, 2)] }
      } else {
        expect skeleton is none
      }
    }
  }
}

test "previews, refusals, marks and hints go by a stiff joint's limit, for a friend too" {
  var tab = open_game(sore_belly())
  if each(false, true) { tab = open_game(copy_link(tab), browser: "friend") }
  tab.reload()
  expect limits(tab) == "2 stiff, 3, 3" and tab.is_visible("Belly: 0, wants −2, stiff, limit 2")
  tab.hover(button_of("Tail"))
  expect tab.texts(css(".coming")) == ["→ +3", "→ −3"] and tab.texts(css(".too-far")) == ["→ +3"]
  crack(tab, "Tail")
  expect tab.count(css(".marked")) == 1 and tab.is_visible(button_of("Belly", ".marked"))
  expect status(tab) == "Ouch! That would bend the belly to +3, past its limit of 2."
  expect bends(tab) == "0 −2 +3" and tally(tab) == "0 5 0/3"
  tab.click("Hint")
  expect status(tab) == "Crack the neck. The stretch is 5 cracks away."
  tab.click("Restart")
  for joint in ["Neck", "Tail", "Belly", "Neck", "Belly"] { crack(tab, joint) }
  expect tab.is_visible(role(:img, "3 of 3 stars"))
}

test "the one notch of a limit of 1 goes all around its ring" {
  tab = open_game(link_to("hatchling", "Nod", [0, 1, 0], [1, -1, 0], limits: some([4, 1, 3])))
  expect limits(tab) == "4, 1 stiff, 3"
  button = tab.bounding_box(button_of("Neck"))
  notch = tab.bounding_box(button_of("Neck", " .notch"))
  expect notch.width > 0.75 * button.width and notch.height > 0.75 * button.height
}

// Chooses the joint and presses Stiffen or Loosen. Returns the limit that shows after each press.
fn press(tab: BrowserTab, control: Str, joint: Str, times: Int = 1) -> List<Text> {
  tab.click(button_of(joint))
  var shown = List<Text>()
  for _ in 0..times {
    tab.click("{control} {joint}")
    shown.extend(tab.texts(css(".stiffness strong")))
  }

  shown
}

// The maker goes back from the kinks to the picture, changes a limit, and goes on.
fn try_limit(tab: BrowserTab, control: Str, joint: Str, times: Int = 1) {
  tab.click("Back")
  _ = press(tab, control, joint, times)
  tab.click("Kink it up")
}

test "a limit goes down to 1 or the picture's bend, and up to the usual one, and the page says why" {
  tab = open_game()
  begin_making(tab, "Pip")
  expect limits(tab) == "4, 3, 3"
  expect press(tab, "Stiffen", "Belly", 4) == ["3", "2", "1", "1"]
  expect status(tab) == "The limit of the belly stays at 1, since no limit can be lower."
  expect limits(tab) == "1 stiff, 3, 3" and tab.is_visible("Belly: 0, stiff, limit 1")
  expect press(tab, "Loosen", "Belly", 4) == ["2", "3", "4", "4"] and limits(tab) == "4, 3, 3"
  expect status(tab) == "The limit of the belly stays at 4, since that’s as loose as it gets."
  expect press(tab, "Stiffen", "Neck", 2) == ["2", "2"]
  expect status(tab) == "The limit of the neck stays at 2, since the picture bends it to +2."
  tab.click("Raise Neck")
  expect bends(tab) == "0 +2 +2"
  expect status(tab) == "The neck is at its limit of 2, and can’t go past +2."
  tab.click("Lower Neck")
  expect press(tab, "Stiffen", "Neck") == ["1"] and status(tab) == "The limit of the neck is now 1."
  for _ in 0..3 { tab.click("Lower Neck") }
  expect bends(tab) == "0 −1 +2" and limits(tab) == "4, 1 stiff, 3"
}

test "a draft's cracks go by its limits, which outlast a reload but not Cancel" {
  tab = open_game()
  begin_making(tab, "Pip")
  pose(tab, [1, 1, 1])
  _ = press(tab, "Stiffen", "Belly", 2)
  tab.click("Kink it up")
  expect kink(tab, ["Neck"]) == ["1"] and bends(tab) == "+2 −1 +1"
  tab.reload()
  tab.hover(button_of("Tail"))
  expect limits(tab) == "2 stiff, 3, 3" and tab.texts(css(".too-far")) == ["→ +3"]
  crack(tab, "Tail")
  expect tab.count(css(".marked")) == 1 and tab.is_visible(button_of("Belly", ".marked"))
  expect status(tab) == "Ouch! That would bend the belly to +3, past its limit of 2."
  expect bends(tab) == "+2 −1 +1" and tally(tab) == "1 1"
  tab.click("Cancel")
  expect title(tab) == "Chin Up" and limits(tab) == "4, 3, 3"
  begin_making(tab, "Pip")
  expect limits(tab) == "4, 3, 3"
}

test "a reload keeps a draft's limits, but not its chosen joint or its mark, which Back only hides" {
  tab = open_game()
  begin_making(tab, "Pip")
  _ = press(tab, "Stiffen", "Tail")
  expect status(tab) == "The limit of the tail is now 2."
  tab.click(button_of("Neck"))
  expect status(tab).starts_with("How should Pip stretch?")
  tab.reload()
  expect tab.is_visible(button_of("Belly", "[aria-pressed=true]"))
    and limits(tab) == "4, 3, 2 stiff"

  ouch = "Ouch! That would bend the tail to +4, past its limit of 2."
  tab.click("Kink it up")
  for joint in ["Neck", "Belly"] { crack(tab, joint) }
  expect tab.is_visible(button_of("Tail", ".marked")) and status(tab) == ouch
  tab.click("Back")
  expect tab.count(css(".marked")) == 0
  tab.click("Kink it up")
  expect tab.is_visible(button_of("Tail", ".marked")) and status(tab) == ouch
  tab.reload()
  expect tab.count(css(".marked")) == 0 and status(tab).starts_with("Crack joints")
}

fn make_sore_belly(tab: BrowserTab) {
  draft_for_pip(tab, [-2, -1, 0], ["Belly", "Neck", "Belly", "Tail", "Neck"])
  expect bends(tab) == "0 −2 +3" and tally(tab) == "5 3"
  try_limit(tab, "Stiffen", "Belly", 2)
  expect bends(tab) == "0 −2 +3" and tally(tab) == "5 5"
  try_limit(tab, "Loosen", "Belly")
  expect bends(tab) == "0 −2 +3" and tally(tab) == "5 3"
  try_limit(tab, "Stiffen", "Belly")
  save(tab, "Sore belly")
}

test "a limit is tried against the kinks, and is saved with the stretch" {
  tab = open_game()
  make_sore_belly(tab)
  expect title(tab) == "Sore belly" and tally(tab) == "0 5 0/3" and limits(tab) == "2 stiff, 3, 3"
  expect copy_link(tab) == sore_belly()
}

test "a stretch from before there were stiff joints is as it was, and so is every other" {
  tab = open_game()
  tab.store(
    :local,
    church_mouse_id,
    `{"creature":"hatchling","title":"Church mouse","picture":[1,1,1],"tangle":[1,0],"place":1}`,
  )
  tab.store(:local, "round/{church_mouse_id}", `{"cracks":[1],"was_hinted":false}`)
  tab.store(
    :local,
    "progress",
    `{"best":{` + json.quote(church_mouse_id) + `:2},"last_opened":"hatchling-1"}`,
  )
  tab.reload()
  make_sore_belly(tab)
  expect own_list(tab) == ["Church mouse under way, 2 stars", "Sore belly, 0 stars"]
  choose(tab, "Church mouse")
  expect bends(tab) == "−1 −1 +3" and tally(tab) == "1 2 0/3" and limits(tab) == "4, 3, 3"
  choose(tab, "Little Crescent")
  expect bends(tab) == "+3 −2 −2" and limits(tab) == "4, 3, 3"
  choose(tab, "Sore belly")
  deal(tab, "Pip")
  expect limits(tab) == "4, 3, 3"
}

test "a joint can't be stiffened below its bend in the start" {
  tab = open_game()
  draft_for_pip(tab, [1, 1, 1], ["Neck", "Tail"])
  tab.click("Back")
  expect press(tab, "Stiffen", "Belly", 2) == ["3", "3"]
  expect status(tab) == "The limit of the belly stays at 3, since your kinks leave it at +3."
  tab.click("Kink it up")
  expect bends(tab) == "+3 −1 −1" and tally(tab) == "2 2"
}

test "a limit that shuts off the kinks' own way refuses Undo, and one that leaves no way stops Save" {
  tab = open_game()
  draft_for_pip(tab, [-2, -1, 0], ["Neck", "Belly", "Tail"])
  tab.click("Back")
  _ = press(tab, "Stiffen", "Belly", 2)
  expect status(tab).starts_with("The limit of the belly is now 2, and par is 5.")
  tab.reload()
  tab.click("Kink it up")
  tab.click("Undo")
  expect status(tab) == "Ouch! That would bend the belly to +3, past its limit of 2."
  expect bends(tab) == "0 −2 +3" and tally(tab) == "3 5" and not tab.is_disabled("Save")

  tab.click("Back")
  _ = press(tab, "Stiffen", "Neck")
  expect status(tab)
    == "The limit of the neck is now 2, and your kinks have no way back in 14 cracks."
  tab.click("Kink it up")
  tab.reload()
  expect bends(tab) == "0 −2 +3" and tally(tab) == "3 none" and tab.is_disabled("Save")
  expect readiness(tab) == "Can’t save: no way back in 14 cracks. Loosen a joint."
  try_limit(tab, "Loosen", "Neck")
  save(tab, "Sore belly")
  expect copy_link(tab) == sore_belly()
}

test "the keys alone stiffen and loosen a joint" {
  tab = open_game()
  begin_making(tab, "Pip")
  for key in "tab enter tab tab tab tab tab enter space enter".split(' ') { tab.press(key) }
  expect limits(tab) == "1 stiff, 3, 3" and tab.is_focused("Stiffen Belly")
  for key in ["tab", "enter"] { tab.press(key) }
  expect limits(tab) == "2 stiff, 3, 3"
}

test "on a phone, a finger can stiffen the dragon's joints, and play the stretch" {
  set_time_limit(240s)
  tab = open_game()
  tab.resize(360, 640)
  tab.set_reduced_motion(true)
  begin_making(tab, "Aurelia")

  // The prong has the longest name, and is stiff only for a moment.
  for (joint, control, times) in [
    ("Chest", "Stiffen", 4), ("Nape", "Stiffen", 1), ("Upper prong", "Stiffen", 2),
    ("Upper prong", "Loosen", 1),
  ] {
    tap_joint(tab, joint)
    for _ in 0..times { tab.tap("{control} {joint}") }
    expect_all_in_reach(tab)
  }

  tab.tap("Kink it up")
  for done, joint in ["Hips", "Neck", "Chest", "Hips", "Chest"] {
    tap_joint(tab, joint)
    expect tally(tab) == "{done + 1} {done + 1}"
  }

  tab.tap("Save")
  expect limits(tab) == "5, 1 stiff, 4, 2 stiff, 4, 3, 4, 3, 4, 5, 3, 3"
  expect tally(tab) == "0 5 7/12" and hard_to_read(tab) == []
  tap_joint(tab, "Hips")
  expect tab.count(css(".marked")) == 1 and tab.is_visible(button_of("Chest", ".marked"))
  for joint in ["Chest", "Hips", "Chest", "Neck", "Hips"] { tap_joint(tab, joint) }
  expect tab.is_visible(role(:img, "3 of 3 stars"))
}
