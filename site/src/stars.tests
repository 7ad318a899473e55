import test_tabs { BrowserTab, css }
import ./player { choose, crack, delete, draft_for_pip, open_game, own_list, play, save, total }

with test_tabs

// Each stretch that has stars, as in "Chin Up 3", with the most first.
fn listed_stars(tab: BrowserTab) -> List<Text> {
  tab.click("Creatures")
  var rows = List<Text>()
  for stars in reverse 1..=3 {
    for title in tab.texts(css("button:has([aria-label^='{stars} of']) .title")) {
      rows.push("{title} {stars}")
    }
  }

  tab.click("Close")
  rows
}

fn finish_chin_up_unsaved(tab: BrowserTab) {
  tab.set_storage_full(true)
  crack(tab, "Neck")
  tab.click("Dismiss")
}

fn finish_little_crescent_and_reload(tab: BrowserTab) {
  tab.click("Next")
  for joint in ["Neck", "Tail", "Belly"] { crack(tab, joint) }
  tab.reload()
}

test "stars that the browser refused are saved once there's room, beside another tab's" {
  tab = open_game()
  finish_chin_up_unsaved(tab)
  tab.set_storage_full(false)
  other = open_game()
  play(other, "Rising Wave", ["Chest", "Neck", "Fork", "Belly"])
  other.close()
  finish_little_crescent_and_reload(tab)
  expect total(tab) == "9/72"
  expect listed_stars(tab) == ["Chin Up 3", "Little Crescent 3", "Rising Wave 3"]
}

fn make_gift(tab: BrowserTab) {
  draft_for_pip(tab, [0, 2, 2], ["Tail"])
  save(tab, "Gift")
}

test "saving refused stars doesn't bring back those of a stretch that another tab deleted" {
  other = open_game()
  make_gift(other)
  crack(other, "Tail")
  choose(other, "Chin Up")
  tab = open_game()
  finish_chin_up_unsaved(tab)
  expect own_list(tab) == ["Gift, 3 stars"]
  delete(other, "Gift")
  other.close()
  tab.set_storage_full(false)
  finish_little_crescent_and_reload(tab)
  expect total(tab) == "6/72" and own_list(tab) == []
  make_gift(tab)
  expect own_list(tab) == ["Gift, 0 stars"]
}
