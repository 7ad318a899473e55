import test_tabs { css, open_tab }
import ./player { bends, crack, status, tags }

with test_tabs

// Pip's joints are listed as belly, neck and tail, and the belly adjoins the other two.

test "each joint shows its bend, the bend that it wants and its limit" {
  tab = open_tab("/")
  expect bends(tab) == "+2 −2 +2" and tags(tab) == "0 +2 ✓"
  expect tab.is_visible("Belly: +2, wants 0, limit 4")
    and tab.is_visible("Tail: +2, as pictured, limit 3")
  expect tab.count(css(".stage .notch")) == 10 and tab.count(css(".stage .notch.filled")) == 6
  expect tab.count(css(".bone")) == 2
}

test "a crack passes its bend on, and a second crack restores the pose" {
  tab = open_tab("/")
  crack(tab, "Tail")
  expect bends(tab) == "+4 −2 −2" and tags(tab) == "0 +2 +2"
  crack(tab, "Tail")
  expect bends(tab) == "+2 −2 +2"
}

test "a refused crack marks the joint that would break, until the next crack" {
  tab = open_tab("/")
  crack(tab, "Belly")
  expect bends(tab) == "+2 −2 +2"
  expect tab.count(css(".marked")) == 1 and tab.count(css(".marked[aria-label^=Tail]")) == 1
  expect status(tab) == "Ouch! That would bend the tail to +4, past its limit of 3."
  crack(tab, "Tail")
  expect tab.count(css(".marked")) == 0
}

test "reaching the stretch wakes the creature" {
  tab = open_tab("/")
  crack(tab, "Neck")
  expect status(tab) == "Pip is awake!"
  expect tab.count(css(".stage .joint")) == 0
}
