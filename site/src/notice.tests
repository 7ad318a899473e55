import test_tabs { BrowserTab, role }
import ./player { choose, crack, open_game, tally }

with test_tabs

fn notices(tab: BrowserTab) -> Int {
  shown = tab.texts(role(:alert))
  expect shown.all(text => text == "Your changes couldn't be saved on this device. Dismiss")
  shown.size
}

test "a round that can't be saved is told of once, and saved whole when there's room" {
  tab = open_game()
  choose(tab, "Wings Wide")
  tab.set_storage_full(true)
  crack(tab, "Nape")
  expect notices(tab) == 1 and tally(tab).starts_with("1 ")
  tab.click("Dismiss")
  for joint in ["Fork", "Left wrist"] { crack(tab, joint) }
  expect notices(tab) == 0
  tab.set_storage_full(false)
  crack(tab, "Right wrist")
  if each(false, true) { tab.reload() }
  expect tally(tab).starts_with("4 ")
  tab.set_storage_full(true)
  crack(tab, "Nape")
  expect notices(tab) == 1
}

test "a round, its stars and the sound setting that can't be saved share one notice" {
  tab = open_game()
  choose(tab, "Little Crescent")
  tab.set_storage_full(true)
  for joint in ["Neck", "Tail", "Belly"] {
    crack(tab, joint)
    expect notices(tab) == 1
  }

  expect tab.is_visible(role(:img, "3 of 3 stars"))
  tab.click("Sound")
  expect notices(tab) == 1
}
