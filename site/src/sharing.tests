import test_tabs { css, open_blank_tab, role, wait }
import ./player {
  bends, choose, church_mouse, copy_link, crack, deal, finish_by_hints, follow_hint, open_game,
  own_list, status, tags, tally, title,
}

with test_tabs

const refusal = "This link can’t be played. It may have been cut short or altered."

test "a link adds its stretch once, and a reload doesn't bring it back after moving on" {
  tab = open_game(church_mouse())
  expect title(tab) == "Church mouse" and bends(tab) == "−2 +1 +3" and tally(tab) == "0 2 1/3"
  expect tab.is_visible("Pip the hatchling · your own") and tab.address() == "/"
  crack(tab, "Neck")
  tab.visit(each(church_mouse(), player.link_to("hatchling", "Copycat", [1, 1, 1], [-2, 1, 3])))
  expect title(tab) == "Church mouse" and bends(tab) == "−1 −1 +3" and tally(tab) == "1 2 0/3"
  expect own_list(tab) == ["Church mouse under way, 0 stars"]
  choose(tab, "Chin Up")
  tab.reload()
  expect title(tab) == "Chin Up" and not tab.is_visible(refusal)
}

test "a link that's pasted over an open list closes it" {
  tab = open_game()
  tab.click("Creatures")
  tab.visit(church_mouse())
  expect title(tab) == "Church mouse" and tab.count(css("dialog")) == 0
}

test "a link to a stretch that couldn't have been made says so, and changes nothing" {
  altered = each(
    player.link_to("hatchling", "No way", [1, 1, 1], [1, 1, 2]),
    player.link_to("hatchling", "Every way breaks a limit", [-4, -3, -3], [4, 3, 3]),
    player.link_to("hatchling", "Beyond a limit", [1, -4, 1], [-3, 4, 1]),
    player.link_to("hatchling", "Finished", [1, 1, 1], [1, 1, 1]),
    player.link_to("hatchling", "Two bends", [1, 1], [-1, 2]),
    player.link_to("yeti", "Unknown", [1, 1, 1], [-2, 1, 3]),
    player.link_to(
      "dragon",
      "Par 15",
      [-1, 1, -1, 3, 2, 1, 2, 1, 1, 2, 1, -2],
      [1, 5, 3, -2, 3, -1, 1, -3, -4, 1, -1, 2],
    ),
    church_mouse()[..40],
    "/#stretch=",
    "/#stretch=%E0%A4%A",
  )
  var tab = open_game()
  choose(tab, "Little Crescent")
  crack(tab, "Neck")
  if each(false, true) { tab.visit(altered) } else { tab = open_game(altered) }
  expect tab.is_visible(refusal) and own_list(tab) == []
  expect title(tab) == "Little Crescent" and tally(tab) == "1 3 1/3"
  tab.reload()
  expect not tab.is_visible(refusal)
}

test "the notice of a bad link stays until a good one comes" {
  tab = open_game("/#stretch=damaged")
  tab.visit("/#stretch=damaged-again")
  wait(1m)
  expect tab.count(css(".toast")) == 1 and tab.is_visible(refusal)
  tab.visit(church_mouse())
  wait(1s)
  expect tab.count(css(".toast")) == 0
}

test "if the browser won't save, a link's stretch can be played, and the page says it won't be kept" {
  tab = open_game()
  tab.set_storage_full(true)
  tab.visit(church_mouse())
  crack(tab, "Belly")
  expect status(tab).contains("won’t be kept")
  choose(tab, "Chin Up")
  expect not status(tab).contains("won’t be kept")
  choose(tab, "Church mouse")
  expect status(tab).contains("won’t be kept") and tally(tab) == "1 2 1/3"

  tab.set_storage_full(false)
  tab.visit(church_mouse())
  expect not status(tab).contains("won’t be kept")
  crack(tab, "Neck")
  expect tab.is_visible(role(:img, "3 of 3 stars"))
  expect own_list(open_game()) == ["Church mouse, 3 stars"]
}

test "a copied link is the same whatever the round and the stars, and a set stretch has none" {
  tab = open_game("/?from=chat" + church_mouse()[1..])
  expect copy_link(tab) == church_mouse()
  crack(tab, "Tail")
  tab.click("Hint")
  expect copy_link(tab) == church_mouse()
  for joint in ["Tail", "Belly", "Neck"] { crack(tab, joint) }
  expect tab.is_visible("Next") and copy_link(tab) == church_mouse()
  choose(tab, "Chin Up")
  expect not tab.is_visible("Copy link")
}

test "random kinks are sent from their start, and can be played in a browser that's full" {
  tab = open_game()
  deal(tab, "Cinder")
  dealt = [title(tab), bends(tab), tags(tab), tally(tab)]
  follow_hint(tab)
  friend = open_blank_tab(browser: "friend")
  friend.store(:local, "is_muted", "true")
  friend.set_storage_full(true)
  friend.visit(copy_link(tab))
  expect [title(friend), bends(friend), tags(friend), tally(friend)] == dealt
  expect status(friend).contains("won’t be kept") and copy_link(friend) == copy_link(tab)
  finish_by_hints(friend)
  expect friend.is_visible(role(:img, "2 of 3 stars")) and own_list(tab) == []
}

type Refusing {}

Refusing is Copier {
  fn write(self, text: Str) -> Copier.write { :refused }
}

test "if the browser won't copy, the link is shown" with Copier = Refusing {} {
  tab = open_game(church_mouse())
  tab.click("Copy link")
  expect tab.value("Link").starts_with("http") and tab.value("Link").ends_with(church_mouse())
  expect tab.is_focused("Link") and tab.copied() is none
}
