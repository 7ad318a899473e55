import test_tabs { css, role }
import ../player { bends, choose, crack, listed_under_way, open_game, play, tally, title, total }

with test_tabs

// Pip's joints are listed as belly, neck and tail.

test "a round outlasts a reload, and Undo and Restart go on from there" {
  tab = open_game()
  play(tab, "Little Crescent", ["Neck", "Tail"])
  tab.reload()
  expect bends(tab) == "−1 +2 +2" and tally(tab) == "2 3 0/3"
  tab.click("Undo")
  expect bends(tab) == "+1 +2 −2" and tally(tab) == "1 3 1/3"
  tab.reload()
  expect bends(tab) == "+1 +2 −2" and tally(tab) == "1 3 1/3"
  tab.click("Restart")
  tab.reload()
  expect bends(tab) == "+3 −2 −2" and tally(tab) == "0 3 0/3" and listed_under_way(tab) == []
}

test "each stretch keeps its own round and its hint, until it's finished" {
  tab = open_game()
  choose(tab, "Little Crescent")
  tab.click("Hint")
  crack(tab, "Neck")
  play(tab, "First Bow", ["Neck"])
  tab.reload()
  expect title(tab) == "First Bow" and bends(tab) == "−1 −1 +3" and tally(tab) == "1 5 1/3"
  expect listed_under_way(tab) == ["Little Crescent", "First Bow"]
  play(tab, "Little Crescent", ["Tail", "Belly"])
  expect listed_under_way(tab) == ["First Bow"]
  expect tally(tab) == "3 3 3/3" and tab.is_visible(role(:img, "2 of 3 stars"))
  choose(tab, "Little Crescent")
  expect bends(tab) == "+3 −2 −2" and tally(tab) == "0 3 0/3"
  for joint in ["Neck", "Tail", "Belly"] { crack(tab, joint) }
  expect tab.is_visible(role(:img, "3 of 3 stars"))
}

test "a hint with no crack is kept too, and Restart forgets it" {
  (restarts, stars) = each((false, 2), (true, 3))
  tab = open_game()
  tab.click("Hint")
  if restarts { tab.click("Restart") }
  tab.reload()
  expect listed_under_way(tab).has("Chin Up") == not restarts
  crack(tab, "Neck")
  expect tab.is_visible(role(:img, "{stars} of 3 stars"))
}

test "a crack that's refused or taken back doesn't put a stretch under way" {
  tab = open_game()
  for joint in ["Belly", "Tail", "Tail"] { crack(tab, joint) }
  expect listed_under_way(tab) == []
}

test "an open list of creatures shows a round that another tab begins" {
  (first, second) = (open_game(), open_game())
  first.click("Creatures")
  play(second, "First Bow", ["Neck"])
  expect first.texts(css(".den button:has(.under-way)")) == ["First Bow under way"]
}

test "Next goes on from the round that was kept" {
  tab = open_game()
  play(tab, "Little Crescent", ["Neck"])
  play(tab, "Chin Up", ["Neck"])
  tab.click("Next")
  expect bends(tab) == "+1 +2 −2" and tally(tab) == "1 3 1/3"
}

test "a kept round that couldn't have been played, or is finished, loses only itself" {
  altered = each(
    `{"cracks":[0,2],"was_hinted":true}`,  // The belly is refused.
    `{"cracks":[2,2],"was_hinted":true}`,  // The second crack wouldn't be counted.
    `{"cracks":[1],"was_hinted":true}`,    // It's finished.
    `{"cracks":[1,2],"was_hinted":true}`,  // It goes on past the finish.
    `{"cracks":[3],"was_hinted":true}`,
    `{"cracks":[-1],"was_hinted":true}`,
    `{"cracks":[2]}`,
    "?",
  )
  tab = open_game()
  crack(tab, "Neck")
  play(tab, "Little Crescent", ["Neck"])
  play(tab, "Chin Up", ["Tail"])
  expect tab.stored(:local, "round/hatchling-1") == `{"cracks":[2],"was_hinted":false}`
  tab.store(:local, "round/hatchling-1", altered)
  tab.reload()
  expect bends(tab) == "+2 −2 +2" and tally(tab) == "0 1 1/3" and tab.is_disabled("Restart")
  expect listed_under_way(tab) == ["Little Crescent"]
  choose(tab, "Little Crescent")
  expect tally(tab) == "1 3 1/3" and total(tab) == "3/72"
}

test "two tabs keep the rounds of different stretches" {
  (first, second) = (open_game(), open_game())
  choose(first, "Little Crescent")
  choose(second, "First Bow")
  crack(first, "Neck")
  crack(second, "Neck")
  third = open_game()
  expect title(third) == "First Bow" and tally(third) == "1 5 1/3"
  choose(third, "Little Crescent")
  expect tally(third) == "1 3 1/3"
}

test "of two tabs on one stretch, the last to change its round is the one that's kept" {
  first = open_game()
  crack(first, "Tail")
  second = open_game()
  crack(second, "Neck")
  choose(first, "Chin Up")
  expect bends(first) == "+2 +2 −2" and tally(first) == "2 1 1/3"
  first.click("Restart")
  second.click("Undo")

  // A refused crack is no change, and nor is leaving.
  crack(first, "Belly")
  choose(first, "First Bow")
  choose(first, "Chin Up")
  expect bends(first) == "+4 −2 −2" and tally(first) == "1 1 0/3"
}

test "if the browser won't save, a round still outlasts a visit elsewhere" {
  tab = open_game()
  play(tab, "Little Crescent", ["Neck"])
  tab.set_storage_full(true)
  tab.click("Hint")
  crack(tab, "Tail")
  play(tab, "First Bow", ["Neck"])
  expect listed_under_way(tab) == ["Little Crescent", "First Bow"]
  play(tab, "Little Crescent", ["Belly"])
  expect tally(tab) == "3 3 3/3" and tab.is_visible(role(:img, "2 of 3 stars"))
  choose(tab, "Little Crescent")
  expect tally(tab) == "0 3 0/3"
  choose(tab, "First Bow")
  expect bends(tab) == "−1 −1 +3"

  // What another tab saves later is the last change.
  tab.set_storage_full(false)
  play(open_game(), "First Bow", ["Tail"])
  choose(tab, "First Bow")
  expect bends(tab) == "+1 +1 −3"
}
