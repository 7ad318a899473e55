// Stiff joints on the page. Pip's are listed as belly, neck and tail.
import codec
import test_tabs { css, role }
import ./player { bends, copy_link, crack, limits, open_game, sore_belly, status, tally }

with test_tabs

test "previews, refusals, marks and hints go by a stiff joint's limit, for a friend too" {
  var tab = open_game(sore_belly())
  if each(false, true) { tab = open_game(copy_link(tab), browser: "friend") }
  tab.reload()
  expect limits(tab) == "2 stiff, 3, 3" and tab.is_visible("Belly: 0, wants −2, stiff, limit 2")
  tab.hover(css(".joint[aria-label^=Tail]"))
  expect tab.texts(css(".coming")) == ["→ +3", "→ −3"] and tab.texts(css(".too-far")) == ["→ +3"]
  crack(tab, "Tail")
  expect tab.count(css(".marked")) == 1 and tab.is_visible(css(".marked[aria-label^=Belly]"))
  expect status(tab) == "Ouch! That would bend the belly to +3, past its limit of 2."
  expect bends(tab) == "0 −2 +3" and tally(tab) == "0 5 0/3"
  tab.click("Hint")
  expect status(tab) == "Crack the neck. The stretch is 5 cracks away."
  tab.click("Restart")
  for joint in ["Neck", "Tail", "Belly", "Neck", "Belly"] { crack(tab, joint) }
  expect tab.is_visible(role(:img, "3 of 3 stars"))
}

test "the one notch of a limit of 1 goes all around its ring" {
  sent =
    `{"creature":"hatchling","title":"Nod","limits":[4,1,3],"picture":[0,1,0],"start":[1,-1,0]}`
  tab = open_game("/#stretch={codec.base64_url(sent)}")
  expect limits(tab) == "4, 1 stiff, 3"
  button = tab.bounding_box(css(".joint[aria-label^=Neck]"))
  notch = tab.bounding_box(css(".joint[aria-label^=Neck] .notch"))
  expect notch.width > 0.75 * button.width and notch.height > 0.75 * button.height
}
