// Plays the page beside a plain model of README.md's rules, and reads back all that it shows.
import test_tabs { BrowserTab, css, role }
import ./model
import ./player { bends, button_of, choose, crack, open_game, status, tags, tally }
import ./series
import ./solver { shortest_route }
import ./stretch { Stretch }

with test_tabs

// The ways to turn from a round and come back to it, none of which may change it.
type Aside = read_help | close_gallery | escape_gallery | choose_it_again

// A reload or a visit to another stretch loses the marks, and nothing else.
type Step = crack(u8) | undo | restart | hint | aside(Aside) | reload | visit_another
type Steps = List<Step> where it.size <= 12

data Plain {
  stretch: Stretch,
  pose: List<Int>,
  cracks: List<Int> = [],
  marked: List<Int> = [],
  was_hinted: Bool = false,
}

fn Plain.new(stretch: Stretch) -> Plain { Plain { stretch, pose: stretch.puzzle.start } }

fn Plain.is_over(self) -> Bool { @pose == @stretch.puzzle.picture }

fn Plain.joints(self) -> List<Int> { List.filled_by(@pose.size, joint => joint) }

fn Plain.limit(self, joint: Int) -> Int { @stretch.creature.anatomy.joints[joint].limit }

fn Plain.crack(edit self, joint: Int) {
  next = model.strained(@stretch.puzzle.skeleton, @pose, joint)
  @marked = @joints().filter(other => next[other].abs() > @limit(other))
  if next == @pose or not @marked.is_empty() { return }
  @pose = next
  if @cracks.last() == joint { _ = @cracks.pop() } else { @cracks.push(joint) }
}

fn Plain.stars(self) -> Int {
  over_par = @cracks.size - @stretch.puzzle.par()
  if over_par == 0 and not @was_hinted { 3 } else if over_par <= 4 { 2 } else { 1 }
}

fn Plain.name(self, joint: Int) -> Text { @stretch.creature.anatomy.joints[joint].name }

fn written(bend: Int) -> Text {
  if bend > 0 { "+{bend}" } else { "{bend}".replace("-", "−") }
}

fn expect_shown(tab: BrowserTab, plain: Plain) {
  (pose, picture) = (plain.pose, plain.stretch.puzzle.picture)
  in_place = plain.joints().count(joint => pose[joint] == picture[joint])
  expect tally(tab) == "{plain.cracks.size} {plain.stretch.puzzle.par()} {in_place}/{pose.size}"
  expect tab.is_visible("Next") == plain.is_over()
  if plain.is_over() { return }
  expect bends(tab) == pose.map(written).join(" ")
  expect tags(tab)
    == plain.joints()
      .map(joint => if pose[joint] == picture[joint] { "✓" } else { written(picture[joint]) })
      .join(" ")
  expect tab.count(css(".stage .notch.filled")) == pose.sum(bend => bend.abs())
  expect tab.texts(css(".marked .bend")) == plain.marked.map(joint => written(pose[joint]))
  expect tab.texts(css(".total")) == ["0/72"]
}

fn press(tab: BrowserTab, edit plain: Plain, joint: Int) {
  crack(tab, plain.name(joint))
  plain.crack(joint)
}

fn turn_aside(tab: BrowserTab, stretch: Stretch, aside: Aside) {
  tab.click(if aside == :read_help { "How to play" } else { "Creatures" })
  match aside {
    :read_help | :close_gallery => tab.click("Close")
    :escape_gallery => tab.press("escape")
    :choose_it_again => tab.click(css(".den .title", text: stretch.title))
  }
}

test "each stretch opens with its picture and its limits, and previews each crack" {
  set_time_limit(6m)
  tab = open_game()
  for stretch in series.all {
    choose(tab, stretch.title)
    plain = Plain(stretch)
    expect_shown(tab, plain)
    expect tab.texts(css(".picture text")) == stretch.puzzle.picture.map(written)
    for joint in plain.joints() {
      expect tab.count(button_of(plain.name(joint), " .notch")) == plain.limit(joint)
      tab.hover(button_of(plain.name(joint)))
      next = model.strained(stretch.puzzle.skeleton, plain.pose, joint)
      changed = plain.joints().filter(other => next[other] != plain.pose[other])
      too_far = changed.filter(other => next[other].abs() > plain.limit(other))
      expect tab.texts(css(".coming")) == changed.map(other => "→ {written(next[other])}")
      expect tab.texts(css(".too-far")) == too_far.map(other => "→ {written(next[other])}")
    }
  }
}

test "after any play, the page shows what the model has, and saves the stars that it earned" (
  pick: u8,
  steps: Steps,
) {
  set_time_limit(10m)
  stretch = series.all[Int(pick) % series.all.size]
  tab = open_game()
  choose(tab, stretch.title)
  var plain = Plain(stretch)
  for step in steps {
    if plain.is_over() { break }
    match step {
      :crack(joint) => press(tab, edit plain, Int(joint) % plain.pose.size)
      :undo => if plain.cracks.last() is some(joint) {
        tab.click("Undo")
        plain.crack(joint)
      }
      :restart => if not plain.cracks.is_empty() or plain.was_hinted {
        tab.click("Restart")
        plain = Plain(stretch)
      }
      :hint => {
        tab.click("Hint")
        plain = Plain { ..plain, marked: [], was_hinted: true }
      }
      :aside(aside) => turn_aside(tab, stretch, aside)
      :reload => {
        tab.reload()
        plain.marked = []
      }
      :visit_another => {
        choose(tab, (series.after(stretch) else series.all[0]).title)
        tab.click("Hint")
        choose(tab, stretch.title)
        plain.marked = []
      }
    }

    expect_shown(tab, plain)
  }

  // It finishes from wherever that left it, so the cracks so far stay on the count.
  route = shortest_route(stretch.puzzle.skeleton, plain.pose, stretch.puzzle.picture, 24)
    else panic("there's no way on")
  for joint in route { press(tab, edit plain, joint) }
  expect_shown(tab, plain)
  expect tab.is_visible(role(:img, "{plain.stars()} of 3 stars"))
  expect status(tab).ends_with("It can’t be done in fewer.") == (plain.stars() == 3)
  expect tab.texts(css(".total")) == ["{plain.stars()}/72"]
}
