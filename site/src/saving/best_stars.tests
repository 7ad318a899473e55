import test_tabs { BrowserTab, css, role }
import ../player {
  choose, church_mouse, crack, deal, delete, draft_for_pip, finish_by_hints, open_game, own_list,
  play, save, tally, title, total,
}

with test_tabs

// Each stretch that has stars, as in "Chin Up 3", with the most first. The list stays open.
fn listed_stars(tab: BrowserTab) -> List<Text> {
  if not tab.is_visible(css(".gallery")) { tab.click("Creatures") }
  var rows = List<Text>()
  for stars in reverse 1..=3 {
    for stretch in tab.texts(css("button:has([aria-label^='{stars} of']) .title")) {
      rows.push("{stretch} {stars}")
    }
  }

  rows
}

test "the best stars are kept, and a worse try doesn't lower them" {
  tab = open_game()
  expect total(tab) == "0/72"
  for route in ["Tail Neck Tail", "Neck", "Tail Neck Tail"] {
    for joint in route.split(' ') { crack(tab, joint) }
    tab.click("Restart")
    tab.reload()
  }

  expect total(tab) == "3/72"
  tab.click("Creatures")
  expect tab.count(css(".den .earned")) == 3
  expect tab.count(css("[aria-current=true] .earned")) == 3 and tab.count(css(".den.up")) == 0
}

test "the stars that are saved are the stars that were earned, and only for that stretch" {
  // Three Brushes has a par of 5. The neck and a tail don't adjoin, so a detour changes no bend.
  (detours, is_hinted, stars) =
    each((0, false, 3), (0, true, 2), (1, false, 2), (1, true, 2), (2, false, 1), (2, true, 1))
  tab = open_game()
  choose(tab, "Three Brushes")
  if is_hinted { tab.click("Hint") }
  for _ in 0..detours {
    for joint in ["Neck", "Low tail", "Neck", "Low tail"] { crack(tab, joint) }
  }

  for joint in ["Neck", "Chest", "Hips", "High tail"] { crack(tab, joint) }
  expect total(tab) == "0/72"
  crack(tab, "Neck")
  expect tally(tab) == "{5 + 4 * detours} 5 6/6"
    and tab.is_visible(role(:img, "{stars} of 3 stars"))
  expect tab.stored(:local, "progress")
    == "\{\"best\":\{\"fox-1\":{stars}},\"last_opened\":\"fox-1\"}"
  tab.reload()
  tab.click("Creatures")
  expect total(tab) == "{stars}/72" and tab.count(css("[aria-current=true] .earned")) == stars
}

test "saved stars go to the stretches that they always have, and one star each gets a creature up" {
  tab = open_game()
  tab.store(
    :local,
    "progress",
    `{"best":{"hatchling-1":1,"hatchling-2":1,"hatchling-3":1,"hatchling-4":1,"serpent-2":3,"fox-3":2,"hydra-4":1,"firebird-1":3,"dragon-4":2},"last_opened":"dragon-2"}`,
  )
  tab.reload()
  expect title(tab) == "Guarding the Hoard" and total(tab) == "15/72"
  tab.click("Creatures")
  expect tab.texts(css("button:has([aria-label^='3 of']) .title")) == ["Swan Neck", "First Spark"]
  expect tab.texts(css("button:has([aria-label^='2 of']) .title"))
    == ["Open Fan", "The Morning Stretch"]
  expect tab.texts(css("button:has([aria-label^='1 of']) .title"))
    == ["Chin Up", "Little Crescent", "Tail to the Sky", "First Bow", "Dawn Chorus"]
  expect tab.texts(css(".den.up h3")) == ["Pip 3 joints"]
}

test "two tabs add to the same stars" {
  (first, second) = (open_game(), open_game())
  choose(second, "Little Crescent")
  crack(first, "Neck")
  for joint in ["Tail", "Neck", "Belly"] { crack(second, joint) }
  expect total(first) == "6/72" and total(second) == "6/72"
  expect title(first) == "Chin Up"
}

test "an invalid entry in a save loses only itself, with no message" {
  extra = each(
    "",
    `,"hatchling-2":7`,
    `,"hatchling-2":-1`,
    `,"hatchling-2":2.5`,
    `,"hatchling-2":"3"`,
    `,"hatchling-2":null`,
    `,"hatchling-2":1e999`,
    `,"hatchling-2":99999999999999999999`,
    `,"hatchling-2":` + "[".repeat(200) + "]".repeat(200),
    `,"hatchling-1":7`,
  )
  tab = open_game()
  tab.store(
    :local,
    "progress",
    `{"best":{"hatchling-1":3` + extra + `},"last_opened":"hatchling-2"}`,
  )
  tab.reload()
  expect title(tab) == "Little Crescent" and total(tab) == "3/72"
  expect not tab.is_visible(role(:alert))
  for joint in ["Neck", "Tail", "Belly"] { crack(tab, joint) }
  tab.reload()
  expect total(tab) == "6/72"
}

test "the stars and the last stretch are read apart, so one can be invalid without the other" {
  (save, opened, stars) = each(
    (`{"best":{"hatchling-1":3},"last_opened":7}`, "Chin Up", "3/72"),
    (`{"best":[3],"last_opened":"hatchling-2"}`, "Little Crescent", "0/72"),
  )
  tab = open_game()
  tab.store(:local, "progress", save)
  tab.reload()
  expect title(tab) == opened and total(tab) == stars
}

test "progress that can't be read, or names no stretch, starts from the beginning" {
  tab = open_game()
  tab.store(
    :local,
    "progress",
    each(`{"best":{"hatchling-1":9}}`, `{"best":{"yeti-1":3},"last_opened":"yeti-1"}`, "?"),
  )
  tab.reload()
  expect title(tab) == "Chin Up" and total(tab) == "0/72"
}

fn finish_chin_up_unsaved(tab: BrowserTab) {
  tab.set_storage_full(true)
  crack(tab, "Neck")
  tab.click("Dismiss")
}

fn finish_little_crescent_and_reload(tab: BrowserTab) {
  tab.click("Next")
  for joint in ["Neck", "Tail", "Belly"] { crack(tab, joint) }
  tab.reload()
}

test "stars that the browser refused are saved once there's room, beside another tab's" {
  tab = open_game()
  finish_chin_up_unsaved(tab)
  tab.set_storage_full(false)
  other = open_game()
  play(other, "Rising Wave", ["Chest", "Neck", "Fork", "Belly"])
  other.close()
  finish_little_crescent_and_reload(tab)
  expect total(tab) == "9/72"
  expect listed_stars(tab) == ["Chin Up 3", "Little Crescent 3", "Rising Wave 3"]
}

fn make_gift(tab: BrowserTab) {
  draft_for_pip(tab, [0, 2, 2], ["Tail"])
  save(tab, "Gift")
}

test "saving refused stars doesn't bring back those of a stretch that another tab deleted" {
  other = open_game()
  make_gift(other)
  crack(other, "Tail")
  choose(other, "Chin Up")
  tab = open_game()
  finish_chin_up_unsaved(tab)
  expect own_list(tab) == ["Gift, 3 stars"]
  delete(other, "Gift")
  other.close()
  tab.set_storage_full(false)
  finish_little_crescent_and_reload(tab)
  expect total(tab) == "6/72" and own_list(tab) == []
  make_gift(tab)
  expect own_list(tab) == ["Gift, 0 stars"]
}

test "refused stars of a stretch that another tab deletes and adds again are gone" {
  (tab, other) = (open_game(church_mouse()), open_game())
  tab.set_storage_full(true)
  for joint in ["Belly", "Neck"] { crack(tab, joint) }
  delete(other, "Church mouse")
  tab.set_storage_full(false)
  other.visit(church_mouse())
  choose(tab, "Chin Up")
  expect own_list(open_game()) == ["Church mouse, 0 stars"]
}

test "a stretch that's deleted and added again while the storage is full has no stars" {
  tab = open_game(church_mouse())
  for joint in ["Belly", "Neck"] { crack(tab, joint) }
  tab.set_storage_full(true)
  delete(tab, "Church mouse")
  tab.visit(church_mouse())
  expect own_list(tab) == ["Church mouse, 0 stars"]
  tab.set_storage_full(false)
  tab.visit(church_mouse())
  expect own_list(open_game()) == ["Church mouse, 0 stars"]
}

test "an own stretch that the browser refused is saved with its stars, unless it's deleted since" {
  (tab, other) = (open_game(), open_game())
  tab.set_storage_full(true)
  tab.visit(church_mouse())
  for joint in ["Belly", "Neck"] { crack(tab, joint) }
  tab.set_storage_full(false)
  is_deleted = each(false, true)
  if is_deleted {
    other.visit(church_mouse())
    delete(other, "Church mouse")
  }

  choose(tab, "Chin Up")
  expect own_list(open_game()) == if is_deleted { [] } else { ["Church mouse, 3 stars"] }
}

test "stars that a tab hasn't heard of are kept when it saves" {
  tab = open_game()
  tab.store(:local, "progress", `{"best":{"fox-1":2},"last_opened":""}`, is_heard: false)
  crack(tab, "Neck")
  expect total(open_game()) == "5/72"
}

type Tab = first | second

// Church mouse is an own stretch.
table Sample | title: Str        | way: Str {
  chin_up    | "Chin Up"         | "Neck"
  crescent   | "Little Crescent" | "Neck Tail Belly"
  mouse      | "Church mouse"    | "Belly Neck"
}

// The storage is full, or has room, for the whole of a turn.
type Deed = finish(Sample, is_hinted: Bool) | open_set_stretch | finish_kinks | delete_and_add_mouse

data Turn { tab: Tab, deed: Deed, is_full: Bool }
type Turns = List<Turn> where it.size <= 6

// Raises each stretch's stars in `best` to those in `earned`.
fn keep_best(edit best: Map<Sample, Int>, earned: Map<Sample, Int>) {
  for stretch, stars in earned { best[stretch] = max(stars, best.get(stretch) else 0) }
}

fn stars_shown(tab: BrowserTab) -> Map<Sample, Int> {
  rows = listed_stars(tab)
  Map.of(Sample.all, stretch => {
    (stretch, [1, 2, 3].first_where(stars => rows.has("{stretch.title} {stars}")) else 0)
  })
}

fn has_at_least(stars: Map<Sample, Int>, least: Map<Sample, Int>) -> Bool {
  least.all((stretch, wanted) => (stars.get(stretch) else 0) >= wanted)
}

test "whenever the storage fills, each stretch ends up with the best stars that any tab earned" (
  turns: Turns,
) {
  set_time_limit(10m)
  onlooker = open_game(church_mouse())
  tabs = [open_game(), open_game()]

  // `earned` is by tab. `owed` has what was earned by a tab that has since had room to save it.
  var earned = [Map<Sample, Int>(), Map<Sample, Int>()]
  var owed = Map<Sample, Int>(), best = Map<Sample, Int>()
  last_turns = Tab.all.map(tab => Turn { tab, deed: :open_set_stretch, is_full: false })
  for turn in turns + last_turns {
    tab = tabs[Int(turn.tab)]
    tab.set_storage_full(turn.is_full)
    match turn.deed {
      :finish(stretch, is_hinted) => {
        choose(tab, stretch.title)
        if is_hinted { tab.click("Hint") }
        for joint in stretch.way.split(' ') { crack(tab, joint) }
        round = Map.of([stretch], _ => (stretch, if is_hinted { 2 } else { 3 }))
        keep_best(edit earned[Int(turn.tab)], round)
        keep_best(edit best, round)
      }
      :open_set_stretch => choose(tab, "First Bow")
      :finish_kinks => {
        deal(tab, "Pip")
        finish_by_hints(tab)
      }
      :delete_and_add_mouse => {
        delete(tab, "Church mouse")
        tab.set_storage_full(false)
        onlooker.visit(church_mouse())
        for edit stars in earned { stars[:mouse] = 0 }
        owed[:mouse] = 0
        best[:mouse] = 0
      }
    }

    if not turn.is_full and turn.deed != :delete_and_add_mouse {
      keep_best(edit owed, earned[Int(turn.tab)])
    }

    kept = stars_shown(onlooker)
    expect has_at_least(kept, owed) and has_at_least(best, kept)
    var shown = copy kept
    keep_best(edit shown, earned[Int(turn.tab)])
    expect total(tab) == "{(shown.get(:chin_up) else 0) + (shown.get(:crescent) else 0)}/72"
  }
}
