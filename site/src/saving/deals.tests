import test_tabs { BrowserTab, role, wait }
import ../player {
  bends, choose, church_mouse, crack, deal, finish_by_hints, follow_hint, listed_under_way,
  open_game, play, showing, tally, title, total,
}

with test_tabs

test "random kinks outlast a reload, with their round, until a set stretch is chosen" {
  tab = open_game()
  deal(tab, "Aurelia")
  start = showing(tab)
  tab.reload()
  expect showing(tab) == start and tab.is_visible("Aurelia the dragon · random")
  follow_hint(tab)
  cracked = showing(tab)
  tab.reload()
  expect showing(tab) == cracked and tally(tab).starts_with("1 ") and listed_under_way(tab) == []
  tab.click("Restart")
  expect showing(tab) == start
  choose(tab, "Chin Up")
  tab.reload()
  expect tab.is_visible("Pip the hatchling · 1 of 4")
  expect open_game().is_visible("Pip the hatchling · 1 of 4")
}

test "dealing again ends random kinks, and so does finishing them" {
  tab = open_game()
  play(tab, "First Bow", ["Neck"])
  deal(tab, "Tristan")
  follow_hint(tab)
  deal(tab, "Momiji")
  second = showing(tab)
  tab.reload()
  expect showing(tab) == second and tally(tab).starts_with("0 ")
  finish_by_hints(tab)
  tab.reload()
  expect title(tab) == "First Bow" and tally(tab) == "1 5 1/3"
}

test "an own stretch ends random kinks, and a deal that comes after it outlasts a reload" {
  tab = open_game()
  deal(tab, "Tristan")
  tab.visit(church_mouse())
  tab.reload()
  expect title(tab) == "Church mouse"
  deal(tab, "Tristan")
  tab.reload()
  expect tab.is_visible("Tristan the hydra · random")
}

test "a new tab opens with the latest deal, and no tab ends another's" {
  (first, second) = (open_game(), open_game())
  deal(first, "Tristan")
  follow_hint(first)
  dealt = showing(first)
  second.reload()
  expect title(second) == "Chin Up"
  third = open_game()
  expect showing(third) == dealt
  if each(false, true) { deal(second, "Momiji") } else { choose(second, "First Bow") }
  for tab in [first, third] {
    tab.reload()
    expect showing(tab) == dealt
  }
}

test "playing and finishing older kinks leaves the last dealt for a new tab" {
  (first, second) = (open_game(), open_game())
  deal(first, "Pip")
  older = showing(first)
  deal(second, "Aurelia")
  follow_hint(second)
  newer = showing(second)
  expect tally(second).starts_with("1 ") and not second.is_visible("Next")
  second.close()
  first.click("Hint")
  first.reload()
  expect showing(first) == older and showing(open_game()) == newer
  finish_by_hints(first)
  expect showing(open_game()) == newer
}

type Deed = deal | crack | restart | finish | reload | open_set_stretch
data Turn { is_second_tab: Bool, deed: Deed }
type Turns = List<Turn> where it.size <= 6

test "whatever two tabs do, a new one opens with the last dealt for as long as they last" (
  turns: Turns,
) {
  set_time_limit(10m)
  tabs = [open_game(), open_game()]
  for tab in tabs { deal(tab, "Pip") }

  // Deals are numbered in order. These are the one that each tab has, and the one for a new tab.
  var held: List<Int?> = [1, 2], for_new_tab: Int? = 2, dealt = 2
  var as_left = showing(tabs[1])
  for turn in turns {
    place = if turn.is_second_tab { 1 } else { 0 }
    tab = tabs[place]
    before = showing(tab) + ["{tab.is_disabled("Restart")}"]
    match turn.deed {
      :deal => {
        deal(tab, "Pip")
        dealt += 1
        held[place] = dealt
      }
      :crack => if not tab.is_disabled("Hint") { follow_hint(tab) }
      :restart => tab.press("r")
      :finish => finish_by_hints(tab)
      :reload => {
        if tab.is_visible("Next") { held[place] = none }
        tab.reload()
      }
      :open_set_stretch => {
        choose(tab, "First Bow")
        (held[place], for_new_tab) = (none, none)
      }
    }

    is_change = turn.deed == :deal or showing(tab) + ["{tab.is_disabled("Restart")}"] != before
    if held[place] is some(number) and is_change and number >= (for_new_tab else 0) {
      for_new_tab = if tab.is_visible("Next") { none } else { number }
      as_left = showing(tab)
    }

    newcomer = open_game()
    expect newcomer.is_visible("Pip the hatchling · random") == (for_new_tab is not none)
    if for_new_tab is not none { expect showing(newcomer) == as_left }
    newcomer.close()
  }
}

test "kinks that were dealt on a full storage are the last dealt once they can be saved" {
  (first, second) = (open_game(), open_game())
  first.set_storage_full(true)
  deal(first, "Tristan")
  wait(1s)
  deal(second, "Aurelia")
  first.set_storage_full(false)
  for tab in [first, second, first] { follow_hint(tab) }
  expect showing(open_game()) == showing(second)
}

test "deals keep their order if the clock has gone back, or the last number is damaged" {
  last_dealt = each("9000000000000000", "soon")
  (first, second) = (open_game(), open_game())
  first.store(:local, "last_dealt", last_dealt)
  deal(first, "Pip")
  deal(second, "Aurelia")
  dealt = showing(second)
  second.close()
  if last_dealt != "soon" {
    expect first.stored(:local, "last_dealt") == "9000000000000002"
  }

  first.click("Hint")
  expect showing(open_game()) == dealt
}

fn open_with_text(text: Str) -> BrowserTab {
  open_game().store(:local, "deal", text)
  open_game()
}

// Little Crescent's picture is +1, +1, +1, and −1, +2, +2 is one crack from it.
fn open_with_deal(start: Str, par: Int, round: Str) -> BrowserTab {
  open_with_text("\{\"picture\":\"hatchling-2\",\"start\":{start},\"par\":{par},\"round\":{round}}")
}

test "a deal from before they were numbered is kept for a new tab, and leaves any other alone" {
  tab = open_with_deal("[-1,2,2]", 1, `{"cracks":[],"was_hinted":false}`)
  crack(tab, "Tail")
  expect showing(open_game()) == showing(tab) and tally(tab) == "1 1 1/3"
  other = open_with_deal("[2,-1,1]", 1, `{"cracks":[],"was_hinted":false}`)
  if each(false, true) { deal(other, "Momiji") }
  finish_by_hints(tab)
  expect showing(open_game()) == showing(other) and bends(other) != "+2 −2 +2"
}

test "a kept deal remembers a hint, and loses only its round if that couldn't have been played" {
  (round, stars) = each(
    (`{"cracks":[],"was_hinted":true}`, 2),
    (`{"cracks":[1,1],"was_hinted":true}`, 3),
    (`{"cracks":[0],"was_hinted":true}`, 3),
  )
  tab = open_with_deal("[-1,2,2]", 1, round)
  expect title(tab) == "Little Crescent" and bends(tab) == "−1 +2 +2" and tally(tab) == "0 1 0/3"
  crack(tab, "Belly")
  expect tab.is_visible(role(:img, "{stars} of 3 stars")) and total(tab) == "0/72"
}

test "a kept deal that can't be solved in exactly its par is dropped" {
  (start, par) = each(
    ("[-1,2,2]", 0),
    ("[-1,2,2]", 3),
    ("[-1,2,2]", -1),
    ("[1,1,1]", 0),              // It's finished.
    ("[0,0,0]", 1_000_000_000),  // Nothing can be cracked.
    ("[-1,2,4]", 1),
    ("[-1,2,-9223372036854775808]", 1),
    ("[-1,2]", 1),
  )
  tab = open_with_deal(start, par, `{"cracks":[],"was_hinted":false}`)
  expect title(tab) == "Chin Up" and bends(tab) == "+2 −2 +2"
}

test "a kept deal is dropped if its par is more than two over its set stretch's" {
  text = `{"picture":"hatchling-1","start":[-4,2,2],"par":3,"round":{"cracks":[],"was_hinted":false},"number":1}`
  longest = open_with_text(text)
  expect title(longest) == "Chin Up" and longest.is_visible("Pip the hatchling · random")
  expect bends(longest) == "−4 +2 +2" and tally(longest) == "0 3 2/3"
  too_long = open_with_text(text.replace(`[-4,2,2],"par":3`, `[-2,-2,2],"par":4`))
  expect title(too_long) == "Chin Up" and too_long.is_visible("Pip the hatchling · 1 of 4")
}
