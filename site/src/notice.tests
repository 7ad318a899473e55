import test_tabs { BrowserTab, role }
import ./player { bends, choose, crack, open_game, sore_belly, tally }

with test_tabs

fn notices(tab: BrowserTab) -> Int {
  shown = tab.texts(role(:alert))
  expect shown.all(text => text == "Your changes couldn't be saved on this device. Dismiss")
  shown.size
}

test "a round that can't be saved is told of once, and saved whole when there's room" {
  tab = open_game()
  choose(tab, "Wings Wide")
  tab.set_storage_full(true)
  crack(tab, "Nape")
  expect notices(tab) == 1 and tally(tab).starts_with("1 ")
  tab.click("Dismiss")
  for joint in ["Fork", "Left wrist"] { crack(tab, joint) }
  expect notices(tab) == 0
  tab.set_storage_full(false)
  crack(tab, "Right wrist")
  if each(false, true) { tab.reload() }
  expect tally(tab).starts_with("4 ")
  tab.set_storage_full(true)
  crack(tab, "Nape")
  expect notices(tab) == 1
}

test "a round, its stars and the sound setting that can't be saved share one notice" {
  tab = open_game()
  choose(tab, "Little Crescent")
  tab.set_storage_full(true)
  for joint in ["Neck", "Tail", "Belly"] {
    crack(tab, joint)
    expect notices(tab) == 1
  }

  expect tab.is_visible(role(:img, "3 of 3 stars"))
  tab.click("Sound")
  expect notices(tab) == 1
}

type Step = crack(u8) | undo | hint | restart | fill_or_make_room | dismiss
type Steps = List<Step> where it.size <= 12

data Played { cracks: List<Text> = [], was_hinted: Bool = false }

fn Played.crack(edit self, joint: Str) {
  if @cracks.last() == joint { _ = @cracks.pop() } else { @cracks.push(joint) }
}

test "each change to a round is saved, or else the player has been told, and just once" (
  is_own: Bool,
  starts_full: Bool,
  steps: Steps,
) {
  set_time_limit(10m)
  tab = open_game(if is_own { sore_belly() } else { "/" })
  if not is_own { choose(tab, "First Bow") }
  var is_full = starts_full, played = Played {}, kept = Played {}
  var has_been_told = false, is_showing = false
  tab.set_storage_full(is_full)
  for step in steps {
    (before, pose) = (copy played, bends(tab))
    match step {
      :crack(pick) => {
        joint = ["Belly", "Neck", "Tail"][Int(pick) % 3]
        crack(tab, joint)
        if bends(tab) != pose { played.crack(joint) }
      }
      :undo => if played.cracks.pop() is not none { tab.click("Undo") }
      :hint => {
        tab.click("Hint")
        played.was_hinted = true
      }
      :restart => {
        tab.press("r")
        played = Played {}
      }
      :fill_or_make_room => {
        is_full = not is_full
        tab.set_storage_full(is_full)
      }
      :dismiss => if is_showing {
        tab.click("Dismiss")
        is_showing = false
      }
    }

    if tab.is_visible("Next") { return }
    if played == before {
      // Nothing had to be saved.
    } else if played == Played {} {
      // Clearing a round needs no room, and so doesn't show that there is any.
      kept = played
    } else if not is_full or played == kept {
      (kept, has_been_told, is_showing) = (copy played, false, false)
    } else if not has_been_told {
      (has_been_told, is_showing) = (true, true)
    }

    expect notices(tab) == if is_showing { 1 } else { 0 }
  }

  tab.reload()
  expect tally(tab).starts_with("{kept.cracks.size} ")
  expect tab.is_disabled("Restart") == (kept == Played {})
}
