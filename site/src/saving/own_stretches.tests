import random
import test_tabs { BrowserTab, css, role }
import ../creatures/dragon
import ../game { Game }
import ../player {
  bends, choose, church_mouse, church_mouse_id, copy_link, crack, draft_for_pip, link_to, open_game,
  own_list, save, sore_belly, status, tally, title, total,
}

with test_tabs

fn long_way() -> Text { link_to("hatchling", "Long way", [-3, -1, 1], [3, 1, -1]) }

test "an own stretch keeps its round, its hint and its best stars, which count toward nothing" {
  tab = open_game(church_mouse())
  tab.click("Hint")
  crack(tab, "Belly")
  tab.reload()
  expect title(tab) == "Church mouse" and bends(tab) == "+2 −1 +1" and tally(tab) == "1 2 1/3"
  crack(tab, "Neck")
  expect tab.is_visible(role(:img, "2 of 3 stars"))
  tab.click("Next")
  expect tab.texts(css("[aria-current=true]")) == ["Church mouse"]
  tab.click(css(".den .title", text: "Church mouse"))
  for joint in ["Belly", "Neck"] { crack(tab, joint) }
  tab.reload()
  expect own_list(tab) == ["Church mouse, 3 stars"] and total(tab) == "0/72"
}

test "own stretches are listed under their creatures, oldest first" {
  tab = open_game(church_mouse())
  tab.visit(link_to("fox", "Brush", [1, 1, 1, 1, 1, 1], [1, 2, -1, 1, 1, 1]))
  tab.visit(long_way())
  tab.visit(link_to("hatchling", "Chin Up", [0, 2, 2], [2, -2, 2]))
  tab.visit(church_mouse())
  tab.click("Creatures")
  expect tab.texts(css("[aria-label^=Pip] .own .title")) == ["Church mouse", "Long way", "Chin Up"]
  expect tab.texts(css("[aria-label^=Momiji] .own .title")) == ["Brush"]
}

test "an own stretch that's the same puzzle as a set one has its own round and stars" {
  tab = open_game()
  crack(tab, "Tail")
  tab.visit(link_to("hatchling", "Twin", [0, 2, 2], [2, -2, 2]))
  crack(tab, "Neck")
  expect tally(tab) == "1 1 3/3" and total(tab) == "0/72"
  choose(tab, "Chin Up")
  expect tally(tab) == "1 1 0/3"
}

test "two tabs keep each other's own stretches, and an open list shows them as they come" {
  (first, second, third) = (open_game(), open_game(), open_game())
  third.click("Creatures")
  first.visit(church_mouse())
  second.visit(long_way())
  crack(first, "Neck")
  expect third.texts(css(".own li")) == ["Church mouse under way", "Long way"]
}

test "two tabs that make stretches at the same time keep both" {
  (first, second) = (open_game(), open_game())
  draft_for_pip(first, [1, 1, 1], ["Neck", "Belly"])
  draft_for_pip(second, [-3, -1, 1], ["Tail", "Belly", "Tail", "Neck", "Belly", "Neck"])
  save(first, "Church mouse")
  save(second, "")
  expect own_list(open_game()) == ["Church mouse, 0 stars", "Untitled, 0 stars"]
}

test "a stretch that the browser won't save still opens, and says so" {
  tab = open_game()
  tab.set_storage_full(true)
  draft_for_pip(tab, [1, 1, 1], ["Neck", "Belly"])
  save(tab, "Church mouse")
  expect status(tab).contains("won’t be kept") and copy_link(tab) == church_mouse()
}

fn alter_church_mouse(tab: BrowserTab, part: Str, altered: Str) {
  text = tab.stored(:local, church_mouse_id) else panic("it wasn't kept")
  expect text
    == `{"creature":"hatchling","title":"Church mouse","picture":[1,1,1],"tangle":[1,0],"place":2}`
  tab.store(:local, church_mouse_id, text.replace(part, altered))
  tab.reload()
}

test "a damaged own stretch is never played, loses only itself, and can be added anew" {
  (part, altered) = each(
    ("}", ""),
    ("hatchling", "yeti"),
    ("Church mouse", ""),
    ("[1,1,1]", "[1,1,2]"),  // It's another puzzle.
    ("[1,1,1]", "[1,1,-9223372036854775808]"),
    ("[1,0]", "[]"),
    ("[1,0]", "[1,3]"),
    ("[1,0]", "[{"1,1,".repeat(7)}1,0]"),
  )
  tab = open_game()
  choose(tab, "First Bow")
  tab.visit(long_way())
  tab.click("Hint")
  tab.visit(church_mouse())
  crack(tab, "Neck")
  alter_church_mouse(tab, part, altered)
  expect title(tab) == "First Bow" and own_list(tab) == ["Long way under way, 0 stars"]
  tab.visit(church_mouse())
  expect own_list(tab) == ["Long way under way, 0 stars", "Church mouse, 0 stars"]
}

test "par comes from a search, and not from the way that was kept" {
  tab = open_game(long_way())
  tab.visit(church_mouse())
  alter_church_mouse(tab, "[1,0]", "[2,2,1,0]")
  expect title(tab) == "Church mouse" and tally(tab) == "0 2 1/3"
}

test "Delete asks first, takes the stars and the round, and opens the last set stretch" {
  tab = open_game()
  choose(tab, "Little Crescent")
  crack(tab, "Neck")
  tab.visit(long_way())
  tab.click("Hint")
  tab.visit(church_mouse())
  for joint in ["Belly", "Neck"] { crack(tab, joint) }
  choose(tab, "Church mouse")
  crack(tab, "Tail")
  player.delete(tab, "Church mouse", answer: "Cancel")
  expect own_list(tab) == ["Long way under way, 0 stars", "Church mouse under way, 3 stars"]
  player.delete(tab, "Church mouse")
  expect title(tab) == "Little Crescent" and tally(tab) == "1 3 1/3"
  tab.reload()
  expect title(tab) == "Little Crescent" and own_list(tab) == ["Long way under way, 0 stars"]
  tab.visit(church_mouse())
  expect tally(tab) == "0 2 1/3"
  expect own_list(tab) == ["Long way under way, 0 stars", "Church mouse, 0 stars"]
}

test "deleting a stretch that isn't open leaves the round, and the other stretches' stars" {
  tab = open_game()
  crack(tab, "Neck")
  tab.visit(church_mouse())
  for joint in ["Belly", "Neck"] { crack(tab, joint) }
  tab.visit(long_way())
  choose(tab, "Church mouse")
  crack(tab, "Neck")
  player.delete(tab, "Long way")
  tab.reload()
  expect bends(tab) == "−1 −1 +3" and total(tab) == "3/72"
  expect own_list(tab) == ["Church mouse under way, 3 stars"]
}

test "a tab that plays on in a stretch that another has deleted keeps nothing of it" {
  (first, second) = (open_game(church_mouse()), open_game())
  player.delete(second, "Church mouse")
  crack(first, "Belly")
  expect not first.stored_keys(:local).any(key => key.contains("own"))
  crack(first, "Neck")
  expect first.is_visible("Next") and own_list(first) == []
  expect first.stored(:local, "progress") == `{"best":{},"last_opened":"hatchling-1"}`
}

test "a hundred of Aurelia's, each kept with a way of 14 cracks, are all listed in order" {
  set_time_limit(120s)
  tab = open_game()
  original = series.of(dragon.aurelia)[3].puzzle
  unkinked = Puzzle.unsearched(original.skeleton, original.picture, []) else panic("it was refused")
  var rng = random.new(1), titles = List<Text>(), starts = Set.of([original.picture])
  while titles.size < 100 {
    var kinks = Game(unkinked)
    while kinks.cracks.size < 14 { _ = kinks.crack(rng.below(12)) }
    puzzle = Puzzle.unsearched(original.skeleton, original.picture, kinks.cracks)
      else panic("a crack was refused")

    // Two walks that end alike are the same stretch.
    if starts.has(puzzle.start) { continue }
    starts.add(puzzle.start)
    titles.push("Number {titles.size + 1}")
    tab.store(
      :local,
      own.id_for(:dragon, puzzle),
      text_for(
        Stretch { ..series.of(dragon.aurelia)[3], title: titles[titles.size - 1], puzzle },
        titles.size,
      ),
    )
  }

  tab.reload()
  tab.click("Creatures")
  expect tab.texts(css("[aria-label^=Aurelia] .own .title")) == titles
}

test "a stretch that differs only in its limits is another, with its own round and stars" {
  tab = open_game(link_to("hatchling", "Easy belly", [-2, -1, 0], [0, -2, 3]))
  crack(tab, "Tail")
  tab.visit(sore_belly())
  expect title(tab) == "Sore belly" and tally(tab) == "0 5 0/3"
  for joint in ["Neck", "Tail", "Belly", "Neck", "Belly"] { crack(tab, joint) }
  tab.reload()
  expect title(tab) == "Sore belly" and tally(tab) == "0 5 0/3"
  tab.visit(sore_belly())
  expect own_list(tab) == ["Easy belly under way, 0 stars", "Sore belly, 3 stars"]
  player.delete(tab, "Sore belly")
  choose(tab, "Easy belly")
  expect bends(tab) == "+3 −2 −3" and tally(tab) == "1 3 0/3"
}

test "a stretch whose kept limits are damaged is never played" {
  id = `own-stiff/[["hatchling",[-2,-1,0],[0,-2,3]],[2,3,3]]`
  (part, altered) = each(
    ("[2,3,3]", "[3,3,3]"),
    ("[2,3,3]", "[1,3,3]"),
    ("[2,3,3]", "[9,3,3]"),
    ("[2,3,3]", "[2,3]"),
    ("limits", "lim"),
  )
  tab = open_game(church_mouse())
  tab.visit(sore_belly())
  text = tab.stored(:local, id) else panic("it wasn't kept")
  tab.store(:local, id, text.replace(part, altered))
  tab.reload()
  expect title(tab) == "Chin Up" and own_list(tab) == ["Church mouse, 0 stars"]
}
