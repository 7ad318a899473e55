// Which stretch a page opens with, and which one Cancel goes back to.
import test_tabs { css }
import ../player {
  begin_making, bends, choose, church_mouse, church_mouse_id, crack, deal, delete, open_game, tally,
  title, total,
}

with test_tabs

test "any stretch can be chosen, and a reload comes back to it" {
  tab = open_game()
  crack(tab, "Tail")
  choose(tab, "Rising Wave")
  expect tab.count(css("dialog")) == 0
  expect bends(tab) == "+4 −3 +2 −2 +3 +3" and tally(tab) == "0 4 0/6"
  expect tab.is_visible("Nerissa the sea serpent · 1 of 4")
  tab.reload()
  expect title(tab) == "Rising Wave"
}

test "the last stretch is saved late, unless another tab has opened one since" {
  (tab, other) = (open_game(), open_game())
  tab.set_storage_full(true)
  choose(tab, "Little Crescent")
  tab.set_storage_full(false)
  last = each("Little Crescent", "Rising Wave")
  if last == "Rising Wave" { choose(other, last) }
  for joint in ["Neck", "Tail", "Belly"] { crack(tab, joint) }
  tab.reload()
  expect title(tab) == last and total(tab) == "3/72"
}

test "after a reload, Cancel goes back to this tab's round, whatever another has opened" {
  tab = open_game(each("/", church_mouse()))
  if each(false, true) { deal(tab, "Tristan") }
  crack(tab, "Tail")
  before = [title(tab), bends(tab), tally(tab)]
  begin_making(tab, "Momiji")
  choose(open_game(), "First Bow")
  tab.reload()
  tab.click("Cancel")
  expect [title(tab), bends(tab), tally(tab)] == before
}

test "the stretch behind a draft comes before the last own one, and that before the last set one" {
  other = open_game()
  other.store(
    :local,
    church_mouse_id,
    `{"creature":"hatchling","title":"Church mouse","picture":[1,1,1],"tangle":[1,0],"place":1}`,
  )
  other.store(:local, "last_own", church_mouse_id)
  other.store(:local, "progress", `{"best":{},"last_opened":"fox-1"}`)
  tab = open_game()
  expect title(tab) == "Church mouse"
  tab.store(:session, "behind_draft", "hatchling-4")
  tab.store(
    :session,
    "draft",
    `{"creature":"hatchling","picture":[0,2,2],"cracks":[2],"title":"","step":"kinking","is_set_aside":false}`,
  )
  tab.reload()
  expect title(tab) == "Kink it up" and bends(tab) == "+2 +2 −2"
  tab.click("Cancel")
  expect title(tab) == "First Bow"
  tab.reload()
  expect title(tab) == "Church mouse"
  delete(tab, "Church mouse")
  expect title(tab) == "Three Brushes"
}
