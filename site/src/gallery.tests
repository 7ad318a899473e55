import test_tabs { css, role }
import ./player {
  bends, choose, crack, deal, finish_by_hints, follow_hint, open_game, tally, title, total,
}

with test_tabs

test "any stretch can be chosen, and a reload comes back to it" {
  tab = open_game()
  crack(tab, "Tail")
  choose(tab, "Rising Wave")
  expect tab.count(css("dialog")) == 0
  expect bends(tab) == "+4 −3 +2 −2 +3 +3" and tally(tab) == "0 4 0/6"
  expect tab.is_visible("Nerissa the sea serpent · 1 of 4")
  tab.reload()
  expect title(tab) == "Rising Wave"
}

test "closing the gallery leaves the round as it was" {
  tab = open_game()
  crack(tab, "Tail")
  tab.click("Creatures")
  expect tab.texts(css("[aria-current=true]")) == ["Chin Up under way"]
  tab.press("escape")
  expect tab.count(css("dialog")) == 0 and bends(tab) == "+4 −2 −2"
}

test "choosing the stretch that's under way goes back to it, and a finished one starts again" {
  tab = open_game()
  crack(tab, "Tail")
  tab.press("c")
  tab.press("enter")
  expect tab.count(css("dialog")) == 0 and bends(tab) == "+4 −2 −2" and tally(tab) == "1 1 0/3"
  for joint in ["Neck", "Tail"] { crack(tab, joint) }
  expect tab.is_visible("Next")
  choose(tab, "Chin Up")
  expect bends(tab) == "+2 −2 +2" and tally(tab) == "0 1 1/3"
}

test "the best stars are kept, and a worse try doesn't lower them" {
  tab = open_game()
  expect total(tab) == "0/72"
  for route in ["Tail Neck Tail", "Neck", "Tail Neck Tail"] {
    for joint in route.split(' ') { crack(tab, joint) }
    tab.click("Restart")
    tab.reload()
  }

  expect total(tab) == "3/72"
  tab.click("Creatures")
  expect tab.count(css(".den .earned")) == 3
  expect tab.count(css("[aria-current=true] .earned")) == 3 and tab.count(css(".den.up")) == 0
}

test "the stars that are saved are the stars that were earned, and only for that stretch" {
  // Three Brushes has a par of 5. The neck and a tail don't adjoin, so a detour changes no bend.
  (detours, is_hinted, stars) =
    each((0, false, 3), (0, true, 2), (1, false, 2), (1, true, 2), (2, false, 1), (2, true, 1))
  tab = open_game()
  choose(tab, "Three Brushes")
  if is_hinted { tab.click("Hint") }
  for _ in 0..detours {
    for joint in ["Neck", "Low tail", "Neck", "Low tail"] { crack(tab, joint) }
  }

  for joint in ["Neck", "Chest", "Hips", "High tail"] { crack(tab, joint) }
  expect total(tab) == "0/72"
  crack(tab, "Neck")
  expect tally(tab) == "{5 + 4 * detours} 5 6/6"
    and tab.is_visible(role(:img, "{stars} of 3 stars"))
  expect tab.stored(:local, "progress")
    == "\{\"best\":\{\"fox-1\":{stars}},\"last_opened\":\"fox-1\"}"
  tab.reload()
  tab.click("Creatures")
  expect total(tab) == "{stars}/72" and tab.count(css("[aria-current=true] .earned")) == stars
}

test "saved stars go to the stretches that they always have, and one star each gets a creature up" {
  tab = open_game()
  tab.store(
    :local,
    "progress",
    `{"best":{"hatchling-1":1,"hatchling-2":1,"hatchling-3":1,"hatchling-4":1,"serpent-2":3,"fox-3":2,"hydra-4":1,"firebird-1":3,"dragon-4":2},"last_opened":"dragon-2"}`,
  )
  tab.reload()
  expect title(tab) == "Guarding the Hoard" and total(tab) == "15/72"
  tab.click("Creatures")
  expect tab.texts(css("button:has([aria-label^='3 of']) .title")) == ["Swan Neck", "First Spark"]
  expect tab.texts(css("button:has([aria-label^='2 of']) .title"))
    == ["Open Fan", "The Morning Stretch"]
  expect tab.texts(css("button:has([aria-label^='1 of']) .title"))
    == ["Chin Up", "Little Crescent", "Tail to the Sky", "First Bow", "Dawn Chorus"]
  expect tab.texts(css(".den.up h3")) == ["Pip 3 joints"]
}

test "two tabs add to the same stars" {
  (first, second) = (open_game(), open_game())
  choose(second, "Little Crescent")
  crack(first, "Neck")
  for joint in ["Tail", "Neck", "Belly"] { crack(second, joint) }
  expect total(first) == "6/72" and total(second) == "6/72"
  expect title(first) == "Chin Up"
}

test "an invalid entry in a save loses only itself, with no message" {
  extra = each(
    "",
    `,"hatchling-2":7`,
    `,"hatchling-2":-1`,
    `,"hatchling-2":2.5`,
    `,"hatchling-2":"3"`,
    `,"hatchling-2":null`,
    `,"hatchling-2":1e999`,
    `,"hatchling-2":99999999999999999999`,
    `,"hatchling-2":` + "[".repeat(200) + "]".repeat(200),
    `,"hatchling-1":7`,
  )
  tab = open_game()
  tab.store(
    :local,
    "progress",
    `{"best":{"hatchling-1":3` + extra + `},"last_opened":"hatchling-2"}`,
  )
  tab.reload()
  expect title(tab) == "Little Crescent" and total(tab) == "3/72"
  expect not tab.is_visible(role(:alert))
  for joint in ["Neck", "Tail", "Belly"] { crack(tab, joint) }
  tab.reload()
  expect total(tab) == "6/72"
}

test "the stars and the last stretch are read apart, so one can be invalid without the other" {
  (save, opened, stars) = each(
    (`{"best":{"hatchling-1":3},"last_opened":7}`, "Chin Up", "3/72"),
    (`{"best":[3],"last_opened":"hatchling-2"}`, "Little Crescent", "0/72"),
  )
  tab = open_game()
  tab.store(:local, "progress", save)
  tab.reload()
  expect title(tab) == opened and total(tab) == stars
}

test "progress that can't be read, or names no stretch, starts from the beginning" {
  tab = open_game()
  tab.store(
    :local,
    "progress",
    each(`{"best":{"hatchling-1":9}}`, `{"best":{"yeti-1":3},"last_opened":"yeti-1"}`, "?"),
  )
  tab.reload()
  expect title(tab) == "Chin Up" and total(tab) == "0/72"
}

test "the game goes on when nothing can be saved" {
  tab = open_game()
  tab.set_storage_full(true)
  crack(tab, "Neck")
  tab.click("Next")
  expect title(tab) == "Little Crescent"
}

test "the whole series can be played at par, and ends with everyone up" {
  set_time_limit(120s)
  tab = open_game()
  for level in levels.all {
    expect title(tab) == level.title
    for joint in level.puzzle.tangle.reversed() {
      crack(tab, level.creature.anatomy.joints[joint].name)
    }

    expect tab.is_visible(role(:img, "3 of 3 stars"))
    tab.click("Next")
  }

  expect tab.is_visible("Everyone is up. Good morning!")
  expect total(tab) == "72/72" and tab.count(css(".den.up .awake")) == 6
}

test "random kinks can be restarted and solved, lead to more, and keep no stars" {
  tab = open_game()
  deal(tab, "Tristan")
  expect tab.is_visible("Tristan the hydra · random")
  start = bends(tab)
  follow_hint(tab)
  tab.click("Restart")
  expect bends(tab) == start
  finish_by_hints(tab)
  tab.click("Next")
  expect tab.is_visible("Tristan the hydra · random") and bends(tab) != start
  expect total(tab) == "0/72"
}
