import test_tabs { BrowserTab, css }
import ./player { crack, open_game }

with test_tabs

test "in a narrow window, the words and the Next button that end a round are in sight" {
  (width, height) = each((612, 610), (683, 650), (320, 568))
  tab = open_game()
  tab.resize(width, height)
  tab.click("Hint")
  crack(tab, "Neck")
  (card, scene) = (tab.bounding_box(css(".panel")), tab.bounding_box(css(".scene")))
  for part in tab.bounding_boxes(css(".bubble > *")) {
    expect part.y + part.height <= scene.y + scene.height and not part.overlaps(card)
  }
}
