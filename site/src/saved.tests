import test_tabs { BrowserTab, css, role, wait }
import ./player {
  bends, choose, crack, deal, finish_by_hints, follow_hint, open_game, play, tags, tally, title,
  total,
}

with test_tabs

// Pip's joints are listed as belly, neck and tail.

// The stretches that the list of creatures shows as under way.
fn listed_under_way(tab: BrowserTab) -> List<Text> {
  tab.click("Creatures")
  titles = tab.texts(css(".den button:has(.under-way) .title"))
  tab.click("Close")
  titles
}

test "a round outlasts a reload, and Undo and Restart go on from there" {
  tab = open_game()
  play(tab, "Little Crescent", ["Neck", "Tail"])
  tab.reload()
  expect bends(tab) == "−1 +2 +2" and tally(tab) == "2 3 0/3"
  tab.click("Undo")
  expect bends(tab) == "+1 +2 −2" and tally(tab) == "1 3 1/3"
  tab.reload()
  expect bends(tab) == "+1 +2 −2" and tally(tab) == "1 3 1/3"
  tab.click("Restart")
  tab.reload()
  expect bends(tab) == "+3 −2 −2" and tally(tab) == "0 3 0/3" and listed_under_way(tab) == []
}

test "each stretch keeps its own round and its hint, until it's finished" {
  tab = open_game()
  choose(tab, "Little Crescent")
  tab.click("Hint")
  crack(tab, "Neck")
  play(tab, "First Bow", ["Neck"])
  tab.reload()
  expect title(tab) == "First Bow" and bends(tab) == "−1 −1 +3" and tally(tab) == "1 5 1/3"
  expect listed_under_way(tab) == ["Little Crescent", "First Bow"]
  play(tab, "Little Crescent", ["Tail", "Belly"])
  expect listed_under_way(tab) == ["First Bow"]
  expect tally(tab) == "3 3 3/3" and tab.is_visible(role(:img, "2 of 3 stars"))
  choose(tab, "Little Crescent")
  expect bends(tab) == "+3 −2 −2" and tally(tab) == "0 3 0/3"
  for joint in ["Neck", "Tail", "Belly"] { crack(tab, joint) }
  expect tab.is_visible(role(:img, "3 of 3 stars"))
}

test "a hint with no crack is kept too, and Restart forgets it" {
  (restarts, stars) = each((false, 2), (true, 3))
  tab = open_game()
  tab.click("Hint")
  if restarts { tab.click("Restart") }
  tab.reload()
  expect listed_under_way(tab).has("Chin Up") == not restarts
  crack(tab, "Neck")
  expect tab.is_visible(role(:img, "{stars} of 3 stars"))
}

test "a crack that's refused or taken back doesn't put a stretch under way" {
  tab = open_game()
  for joint in ["Belly", "Tail", "Tail"] { crack(tab, joint) }
  expect listed_under_way(tab) == []
}

test "an open list of creatures shows a round that another tab begins" {
  (first, second) = (open_game(), open_game())
  first.click("Creatures")
  play(second, "First Bow", ["Neck"])
  expect first.texts(css(".den button:has(.under-way)")) == ["First Bow under way"]
}

test "Next goes on from the round that was kept" {
  tab = open_game()
  play(tab, "Little Crescent", ["Neck"])
  play(tab, "Chin Up", ["Neck"])
  tab.click("Next")
  expect bends(tab) == "+1 +2 −2" and tally(tab) == "1 3 1/3"
}

test "a kept round that couldn't have been played, or is finished, loses only itself" {
  altered = each(
    `{"cracks":[0,2],"was_hinted":true}`,  // The belly is refused.
    `{"cracks":[2,2],"was_hinted":true}`,  // The second crack wouldn't be counted.
    `{"cracks":[1],"was_hinted":true}`,    // It's finished.
    `{"cracks":[1,2],"was_hinted":true}`,  // It goes on past the finish.
    `{"cracks":[3],"was_hinted":true}`,
    `{"cracks":[-1],"was_hinted":true}`,
    `{"cracks":[2]}`,
    "?",
  )
  tab = open_game()
  crack(tab, "Neck")
  play(tab, "Little Crescent", ["Neck"])
  play(tab, "Chin Up", ["Tail"])
  expect tab.stored(:local, "round/hatchling-1") == `{"cracks":[2],"was_hinted":false}`
  tab.store(:local, "round/hatchling-1", altered)
  tab.reload()
  expect bends(tab) == "+2 −2 +2" and tally(tab) == "0 1 1/3" and tab.is_disabled("Restart")
  expect listed_under_way(tab) == ["Little Crescent"]
  choose(tab, "Little Crescent")
  expect tally(tab) == "1 3 1/3" and total(tab) == "3/72"
}

test "two tabs keep the rounds of different stretches" {
  (first, second) = (open_game(), open_game())
  choose(first, "Little Crescent")
  choose(second, "First Bow")
  crack(first, "Neck")
  crack(second, "Neck")
  third = open_game()
  expect title(third) == "First Bow" and tally(third) == "1 5 1/3"
  choose(third, "Little Crescent")
  expect tally(third) == "1 3 1/3"
}

test "of two tabs on one stretch, the last to change its round is the one that's kept" {
  first = open_game()
  crack(first, "Tail")
  second = open_game()
  crack(second, "Neck")
  choose(first, "Chin Up")
  expect bends(first) == "+2 +2 −2" and tally(first) == "2 1 1/3"
  first.click("Restart")
  second.click("Undo")

  // A refused crack is no change, and nor is leaving.
  crack(first, "Belly")
  choose(first, "First Bow")
  choose(first, "Chin Up")
  expect bends(first) == "+4 −2 −2" and tally(first) == "1 1 0/3"
}

test "if the browser won't save, a round still outlasts a visit elsewhere" {
  tab = open_game()
  play(tab, "Little Crescent", ["Neck"])
  tab.set_storage_full(true)
  tab.click("Hint")
  crack(tab, "Tail")
  play(tab, "First Bow", ["Neck"])
  expect listed_under_way(tab) == ["Little Crescent", "First Bow"]
  play(tab, "Little Crescent", ["Belly"])
  expect tally(tab) == "3 3 3/3" and tab.is_visible(role(:img, "2 of 3 stars"))
  choose(tab, "Little Crescent")
  expect tally(tab) == "0 3 0/3"
  choose(tab, "First Bow")
  expect bends(tab) == "−1 −1 +3"

  // What another tab saves later is the last change.
  tab.set_storage_full(false)
  play(open_game(), "First Bow", ["Tail"])
  choose(tab, "First Bow")
  expect bends(tab) == "+1 +1 −3"
}

// The card, with its picture and its counts, and then the bends and the tags.
fn showing(tab: BrowserTab) -> List<Text> {
  tab.texts(css(".panel hgroup, .picture text")) + [tally(tab), bends(tab), tags(tab)]
}

test "random kinks outlast a reload, with their round, until a set stretch is chosen" {
  tab = open_game()
  deal(tab, "Aurelia")
  start = showing(tab)
  tab.reload()
  expect showing(tab) == start and tab.is_visible("Aurelia the dragon · random")
  follow_hint(tab)
  cracked = showing(tab)
  tab.reload()
  expect showing(tab) == cracked and tally(tab).starts_with("1 ") and listed_under_way(tab) == []
  tab.click("Restart")
  expect showing(tab) == start
  choose(tab, "Chin Up")
  tab.reload()
  expect tab.is_visible("Pip the hatchling · 1 of 4")
  expect open_game().is_visible("Pip the hatchling · 1 of 4")
}

test "dealing again ends random kinks, and so does finishing them" {
  tab = open_game()
  play(tab, "First Bow", ["Neck"])
  deal(tab, "Tristan")
  follow_hint(tab)
  deal(tab, "Momiji")
  second = showing(tab)
  tab.reload()
  expect showing(tab) == second and tally(tab).starts_with("0 ")
  finish_by_hints(tab)
  tab.reload()
  expect title(tab) == "First Bow" and tally(tab) == "1 5 1/3"
}

test "a new tab opens with the latest deal, and no tab ends another's" {
  (first, second) = (open_game(), open_game())
  deal(first, "Tristan")
  follow_hint(first)
  dealt = showing(first)
  second.reload()
  expect title(second) == "Chin Up"
  third = open_game()
  expect showing(third) == dealt
  if each(false, true) { deal(second, "Momiji") } else { choose(second, "First Bow") }
  for tab in [first, third] {
    tab.reload()
    expect showing(tab) == dealt
  }
}

test "playing and finishing older kinks leaves the last dealt for a new tab" {
  (first, second) = (open_game(), open_game())
  deal(first, "Pip")
  older = showing(first)
  deal(second, "Aurelia")
  follow_hint(second)
  newer = showing(second)
  expect tally(second).starts_with("1 ") and not second.is_visible("Next")
  second.close()
  first.click("Hint")
  first.reload()
  expect showing(first) == older and showing(open_game()) == newer
  finish_by_hints(first)
  expect showing(open_game()) == newer
}

type Deed = deal | crack | restart | finish | reload | open_set_stretch
data Turn { is_second_tab: Bool, deed: Deed }
type Turns = List<Turn> where it.size <= 6

test "whatever two tabs do, a new one opens with the last dealt for as long as they last" (
  turns: Turns,
) {
  set_time_limit(10m)
  tabs = [open_game(), open_game()]
  for tab in tabs { deal(tab, "Pip") }

  // Deals are numbered in order. These are the one that each tab has, and the one for a new tab.
  var held: List<Int?> = [1, 2], for_new_tab: Int? = 2, dealt = 2
  var as_left = showing(tabs[1])
  for turn in turns {
    place = if turn.is_second_tab { 1 } else { 0 }
    tab = tabs[place]
    before = showing(tab) + ["{tab.is_disabled("Restart")}"]
    match turn.deed {
      :deal => {
        deal(tab, "Pip")
        dealt += 1
        held[place] = dealt
      }
      :crack => if not tab.is_disabled("Hint") { follow_hint(tab) }
      :restart => tab.press("r")
      :finish => finish_by_hints(tab)
      :reload => {
        if tab.is_visible("Next") { held[place] = none }
        tab.reload()
      }
      :open_set_stretch => {
        choose(tab, "First Bow")
        (held[place], for_new_tab) = (none, none)
      }
    }

    is_change = turn.deed == :deal or showing(tab) + ["{tab.is_disabled("Restart")}"] != before
    if held[place] is some(number) and is_change and number >= (for_new_tab else 0) {
      for_new_tab = if tab.is_visible("Next") { none } else { number }
      as_left = showing(tab)
    }

    newcomer = open_game()
    expect newcomer.is_visible("Pip the hatchling · random") == (for_new_tab is not none)
    if for_new_tab is not none { expect showing(newcomer) == as_left }
    newcomer.close()
  }
}

test "kinks that were dealt on a full storage are the last dealt once they can be saved" {
  (first, second) = (open_game(), open_game())
  first.set_storage_full(true)
  deal(first, "Tristan")
  wait(1s)
  deal(second, "Aurelia")
  first.set_storage_full(false)
  for tab in [first, second, first] { follow_hint(tab) }
  expect showing(open_game()) == showing(second)
}

// Little Crescent's picture is +1, +1, +1, and −1, +2, +2 is one crack from it.
fn open_with_deal(start: Str, par: Int, round: Str) -> BrowserTab {
  open_game().store(
    :local,
    "deal",
    "\{\"picture\":\"hatchling-2\",\"start\":{start},\"par\":{par},\"round\":{round}}",
  )
  open_game()
}

test "a deal from before they were numbered is kept for a new tab, and leaves any other alone" {
  tab = open_with_deal("[-1,2,2]", 1, `{"cracks":[],"was_hinted":false}`)
  crack(tab, "Tail")
  expect showing(open_game()) == showing(tab) and tally(tab) == "1 1 1/3"
  other = open_with_deal("[2,-1,1]", 1, `{"cracks":[],"was_hinted":false}`)
  if each(false, true) { deal(other, "Momiji") }
  finish_by_hints(tab)
  expect showing(open_game()) == showing(other) and bends(other) != "+2 −2 +2"
}

test "a kept deal remembers a hint, and loses only its round if that couldn't have been played" {
  (round, stars) = each(
    (`{"cracks":[],"was_hinted":true}`, 2),
    (`{"cracks":[1,1],"was_hinted":true}`, 3),
    (`{"cracks":[0],"was_hinted":true}`, 3),
  )
  tab = open_with_deal("[-1,2,2]", 1, round)
  expect title(tab) == "Little Crescent" and bends(tab) == "−1 +2 +2" and tally(tab) == "0 1 0/3"
  crack(tab, "Belly")
  expect tab.is_visible(role(:img, "{stars} of 3 stars")) and total(tab) == "0/72"
}

test "a kept deal that can't be solved in exactly its par is dropped" {
  (start, par) = each(
    ("[-1,2,2]", 0),
    ("[-1,2,2]", 3),
    ("[-1,2,2]", -1),
    ("[1,1,1]", 0),              // It's finished.
    ("[0,0,0]", 1_000_000_000),  // Nothing can be cracked.
    ("[-1,2,4]", 1),
    ("[-1,2,-9223372036854775808]", 1),
    ("[-1,2]", 1),
  )
  tab = open_with_deal(start, par, `{"cracks":[],"was_hinted":false}`)
  expect title(tab) == "Chin Up" and bends(tab) == "+2 −2 +2"
}
