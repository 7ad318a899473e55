import test_tabs { css, role }
import ./player { bends, choose, crack, open_game, tally, title, total }

with test_tabs

test "closing the gallery leaves the round as it was" {
  tab = open_game()
  crack(tab, "Tail")
  tab.click("Creatures")
  expect tab.texts(css("[aria-current=true]")) == ["Chin Up under way"]
  tab.press("escape")
  expect tab.count(css("dialog")) == 0 and bends(tab) == "+4 −2 −2"
}

test "choosing the stretch that's under way goes back to it, and a finished one starts again" {
  tab = open_game()
  crack(tab, "Tail")
  tab.press("c")
  tab.press("enter")
  expect tab.count(css("dialog")) == 0 and bends(tab) == "+4 −2 −2" and tally(tab) == "1 1 0/3"
  for joint in ["Neck", "Tail"] { crack(tab, joint) }
  expect tab.is_visible("Next")
  choose(tab, "Chin Up")
  expect bends(tab) == "+2 −2 +2" and tally(tab) == "0 1 1/3"
}

test "the whole series can be played at par, and ends with everyone up" {
  set_time_limit(120s)
  tab = open_game()
  for stretch in series.all {
    expect title(tab) == stretch.title
    for joint in stretch.puzzle.tangle.reversed() {
      crack(tab, stretch.creature.anatomy.joints[joint].name)
    }

    expect tab.is_visible(role(:img, "3 of 3 stars"))
    tab.click("Next")
  }

  expect tab.is_visible("Everyone is up. Good morning!")
  expect total(tab) == "72/72" and tab.count(css(".den.up .awake")) == 6
}
