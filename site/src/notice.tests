import test_tabs { BrowserTab, css, open_tab, role }
import ./player {
  bends, button_of, choose, church_mouse, crack, deal, is_sound_on, open_game, sore_belly, status,
  tally, title,
}

with test_tabs

fn notices(tab: BrowserTab) -> Int {
  shown = tab.texts(role(:alert))
  expect shown.all(text => text == "Your changes couldn't be saved on this device. Dismiss")
  shown.size
}

test "the game goes on when nothing can be saved" {
  tab = open_game()
  tab.set_storage_full(true)
  crack(tab, "Neck")
  tab.click("Next")
  expect title(tab) == "Little Crescent"
}

test "a round that can't be saved is told of once, and saved whole when there's room" {
  tab = open_game()
  choose(tab, "Wings Wide")
  tab.set_storage_full(true)
  crack(tab, "Nape")
  expect notices(tab) == 1 and tally(tab).starts_with("1 ")
  tab.click("Dismiss")
  for joint in ["Fork", "Left wrist"] { crack(tab, joint) }
  expect notices(tab) == 0
  tab.set_storage_full(false)
  crack(tab, "Right wrist")
  if each(false, true) { tab.reload() }
  expect tally(tab).starts_with("4 ")
  tab.set_storage_full(true)
  crack(tab, "Nape")
  expect notices(tab) == 1
}

test "a round, its stars and the sound setting that can't be saved share one notice" {
  tab = open_game()
  choose(tab, "Little Crescent")
  tab.set_storage_full(true)
  for joint in ["Neck", "Tail", "Belly"] {
    crack(tab, joint)
    expect notices(tab) == 1
  }

  expect tab.is_visible(role(:img, "3 of 3 stars"))
  tab.click("Sound")
  expect notices(tab) == 1
}

test "a sound setting that can't be saved is told of once, and doesn't silence a round's notice" {
  tab = open_tab("/")
  tab.set_storage_full(true)
  tab.press("m")
  expect not is_sound_on(tab) and notices(tab) == 1
  tab.click("Dismiss")
  tab.press("tab")
  expect tab.is_focused(button_of("Belly"))
  tab.press("m")
  expect is_sound_on(tab) and notices(tab) == 0
  crack(tab, "Tail")
  expect notices(tab) == 1
  tab.set_storage_full(false)
  crack(tab, "Neck")
  expect notices(tab) == 0
  tab.press("m")
  tab.reload()
  expect not is_sound_on(tab) and bends(tab) == "+2 +2 −2" and tally(tab) == "2 1 1/3"
}

test "stars that can't be saved are told of, even after a round's notice was dismissed" {
  tab = open_game()
  tab.set_storage_full(true)
  tab.click("Hint")
  tab.click("Dismiss")
  crack(tab, "Neck")
  expect notices(tab) == 1
  tab.set_storage_full(false)
  tab.click("Next")
  expect notices(tab) == 0
}

test "going on to another stretch doesn't bring back a round's notice" {
  tab = open_game()
  tab.set_storage_full(true)
  crack(tab, "Tail")
  tab.click("Dismiss")
  choose(tab, "Little Crescent")
  crack(tab, "Neck")
  expect notices(tab) == 0
}

test "stars that can't be saved are told of, even after the opening of their stretch was" {
  tab = open_game()
  tab.set_storage_full(true)
  choose(tab, "Chin Up")
  expect notices(tab) == 1
  tab.click("Dismiss")
  crack(tab, "Neck")
  expect notices(tab) == 1
}

test "a finish whose stars are saved counts as a saved round" {
  tab = open_game()
  tab.set_storage_full(true)
  tab.click("Hint")
  tab.click("Dismiss")
  tab.set_storage_full(false)
  crack(tab, "Neck")
  tab.click("Next")
  tab.set_storage_full(true)
  crack(tab, "Neck")
  expect notices(tab) == 1
}

test "a stretch that the browser refused says so just once, and is saved with its round" {
  tab = open_game()
  tab.set_storage_full(true)
  tab.visit(church_mouse())
  expect notices(tab) == 0 and status(tab).starts_with("This browser won’t save")
  crack(tab, "Tail")
  expect notices(tab) == 1 and status(tab).starts_with("This stretch won’t be kept.")
  tab.set_storage_full(false)
  tab.click("Hint")
  crack(tab, "Belly")
  expect notices(tab) == 0 and not status(tab).contains("won’t be kept")
  before = tally(tab)
  tab.reload()
  expect title(tab) == "Church mouse" and tally(tab) == before
}

test "random kinks that wouldn't outlast a reload are told of too" {
  tab = open_game()
  deal(tab, "Aurelia")
  tab.click("Hint")
  expect notices(tab) == 0
  tab.set_storage_full(true)
  tab.click(css(".hinted"))
  expect notices(tab) == 1
}

type Step = crack(u8) | undo | hint | restart | fill_or_make_room | dismiss
type Steps = List<Step> where it.size <= 12

data Played { cracks: List<Text> = [], was_hinted: Bool = false }

fn Played.crack(edit self, joint: Str) {
  if @cracks.last() == joint { _ = @cracks.pop() } else { @cracks.push(joint) }
}

test "each change to a round is saved, or else the player has been told, and just once" (
  is_own: Bool,
  starts_full: Bool,
  steps: Steps,
) {
  set_time_limit(10m)
  tab = open_game(if is_own { sore_belly() } else { "/" })
  if not is_own { choose(tab, "First Bow") }
  var is_full = starts_full, played = Played {}, kept = Played {}
  var has_been_told = false, has_notice = false
  tab.set_storage_full(is_full)
  for step in steps {
    (before, pose) = (copy played, bends(tab))
    match step {
      :crack(pick) => {
        joint = ["Belly", "Neck", "Tail"][Int(pick) % 3]
        crack(tab, joint)
        if bends(tab) != pose { played.crack(joint) }
      }
      :undo => if played.cracks.pop() is not none { tab.click("Undo") }
      :hint => {
        tab.click("Hint")
        played.was_hinted = true
      }
      :restart => {
        tab.press("r")
        played = Played {}
      }
      :fill_or_make_room => {
        is_full = not is_full
        tab.set_storage_full(is_full)
      }
      :dismiss => if has_notice {
        tab.click("Dismiss")
        has_notice = false
      }
    }

    if tab.is_visible("Next") { return }
    if played == before {
      // Nothing had to be saved.
    } else if played == Played {} {
      // Clearing a round needs no room, and so doesn't show that there is any.
      kept = played
    } else if not is_full or played == kept {
      (kept, has_been_told, has_notice) = (copy played, false, false)
    } else if not has_been_told {
      (has_been_told, has_notice) = (true, true)
    }

    expect notices(tab) == if has_notice { 1 } else { 0 }
  }

  tab.reload()
  expect tally(tab).starts_with("{kept.cracks.size} ")
  expect tab.is_disabled("Restart") == (kept == Played {})
}
