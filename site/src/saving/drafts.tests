import test_tabs
import ../player {
  begin_making, bends, choose, church_mouse, deal, delete, draft_for_pip, kink, limits, open_game,
  play, pose, save, showing, tally, title,
}

with test_tabs

test "a draft outlasts a reload at either step, with its title and its Undo, until it's dropped" {
  tab = open_game()
  begin_making(tab, "Pip")
  pose(tab, [1, 1, 1])
  tab.reload()
  expect title(tab) == "Pose the picture" and bends(tab) == "+1 +1 +1"
  tab.click("Kink it up")
  _ = kink(tab, ["Neck", "Belly"])
  tab.type("Title", " Yawn")
  tab.reload()
  tab.click("Undo")
  expect tab.value("Title") == " Yawn" and bends(tab) == "+2 −1 +1" and tally(tab) == "1 1"
  expect title(open_game()) == "Chin Up"
  (button, opened) = each(("Cancel", "Chin Up"), ("Save", "Yawn"))
  tab.click(button)
  tab.reload()
  expect title(tab) == opened
}

test "opening a stretch or a link sets a draft aside, and the list leads back to it" {
  tab = open_game()
  draft_for_pip(tab, [0, 2, 2], ["Tail"])
  tab.visit("/#stretch=damaged")
  expect title(tab) == "Kink it up"
  opened = each("Chin Up", "Wings Wide", "Church mouse")
  if opened == "Church mouse" { tab.visit(church_mouse()) } else { choose(tab, opened) }
  expect title(tab) == opened
  tab.reload()
  expect title(tab) == opened
  tab.click("Creatures")
  tab.click("Go on with your draft")
  expect bends(tab) == "+2 +2 −2" and tally(tab) == "1 1"
  tab.click("Cancel")
  tab.click("Creatures")
  expect not tab.is_visible("Go on with your draft")
}

test "a damaged draft is dropped" {
  (part, altered) = each(
    ("[0,2,2]", "[0,2,4]"),
    ("[0,2,2]", "[0,2]"),
    ("[1]", "[1,0]"),  // The belly is refused.
    ("[1]", "[3]"),
    ("}", ""),
  )
  tab = open_game()
  draft_for_pip(tab, [0, 2, 2], ["Neck"])
  text = tab.stored(:session, "draft") else panic("it wasn't kept")
  tab.store(:session, "draft", text.replace(part, altered))
  tab.reload()
  expect title(tab) == "Chin Up"
  choose(tab, "First Bow")
  tab.reload()
  expect title(tab) == "First Bow"
}

test "a draft from before there were stiff joints has the usual limits, and a damaged one is dropped" {
  (field, opened) = each(
    ("", "Kink it up"),
    (`"limits":[1,3,3],`, "Chin Up"),  // The start is beyond it.
    (`"limits":[5,3,3],`, "Chin Up"),
    (`"limits":[2,3],`, "Chin Up"),
  )
  tab = open_game()
  rest = `"picture":[0,2,2],"cracks":[1],"title":"","step":"kinking","is_set_aside":false}`
  tab.store(:session, "draft", `{"creature":"hatchling",` + field + rest)
  tab.reload()
  expect title(tab) == opened and limits(tab) == "4, 3, 3"
}

test "deleting the stretch behind a draft leaves the draft open, and Cancel opens the last set one" {
  tab = open_game()
  play(tab, "Little Crescent", ["Neck"])
  draft_for_pip(tab, [0, 2, 2], ["Tail"])
  save(tab, "Gift")
  begin_making(tab, "Pip")
  tab.click("Raise Belly")
  delete(tab, "Gift")
  expect title(tab) == "Pose the picture" and bends(tab) == "+1 +2 +2"
  if each(false, true) { tab.reload() }
  expect title(tab) == "Pose the picture" and bends(tab) == "+1 +2 +2"
  tab.click("Cancel")
  expect title(tab) == "Little Crescent" and bends(tab) == "+1 +2 −2" and tally(tab) == "1 3 1/3"
}

test "dealing sets a draft aside, and both outlast a reload" {
  tab = open_game()
  draft_for_pip(tab, [0, 2, 2], ["Tail"])
  tab.type("Title", "Yawn")
  deal(tab, "Momiji")
  dealt = showing(tab)
  tab.click("Hint")
  tab.reload()
  expect tab.is_visible("Momiji the kitsune · random") and showing(tab) == dealt
  tab.click("Creatures")
  tab.click("Go on with your draft")
  expect title(tab) == "Kink it up" and tab.value("Title") == "Yawn"
  expect bends(tab) == "+2 +2 −2" and tally(tab) == "1 1"
  tab.click("Cancel")
  expect showing(tab) == dealt and not tab.is_disabled("Restart")
}
