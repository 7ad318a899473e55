import test_tabs { BrowserTab, css }
import ./player { choose, crack, follow_hint, open_game, status }
import ./series

with test_tabs

test "in a narrow window, the words and the Next button that end a round are in sight" {
  (width, height) = each((612, 610), (683, 650), (320, 568))
  tab = open_game()
  tab.resize(width, height)
  tab.click("Hint")
  crack(tab, "Neck")
  (card, scene) = (tab.bounding_box(css(".panel")), tab.bounding_box(css(".scene")))
  for part in tab.bounding_boxes(css(".bubble > *")) {
    expect part.y + part.height <= scene.y + scene.height and not part.overlaps(card)
  }
}

// These fall on both sides of each size at which the styles change the layout.
const widths: List<Int> = [320, 360, 576, 577, 640, 760, 833, 897, 1280]
const heights: List<Int> = [360, 608, 609, 900]

// The windows in which some of the caption is off the page, or meets the creature's stage or the
// card.
fn cramped_windows(tab: BrowserTab) -> List<Text> {
  var cramped = List<Text>()
  for width in widths {
    for height in heights {
      tab.resize(width, height)
      scene = tab.bounding_box(css(".scene"))
      others = tab.bounding_boxes(css(".stage, .panel"))
      is_clear = tab.bounding_boxes(css(".bubble, .bubble > *")).all(part => {
        part.x >= 0.0
          and part.x + part.width <= scene.width
          and part.y + part.height <= scene.y + scene.height
          and not others.any(other => other.overlaps(part))
      })

      if not is_clear { cramped.push("{width} by {height}") }
    }
  }

  cramped
}

test "in any window, all of the caption is in sight, whatever it says" {
  set_time_limit(240s)
  tab = open_game()
  tab.set_reduced_motion(true)
  wordiest =
    series.all.max_by(stretch => stretch.advice.char_count()) else panic("there are no stretches")
  choose(tab, wordiest.title)
  expect cramped_windows(tab) == []

  choose(tab, "The Morning Stretch")
  crack(tab, "Chest")
  expect status(tab).starts_with("Ouch!") and cramped_windows(tab) == []
  tab.click("Hint")
  expect status(tab).starts_with("Crack the") and cramped_windows(tab) == []

  for _ in 0..12 { follow_hint(tab) }
  expect tab.is_visible("Next") and cramped_windows(tab) == []
}
