// What page tests do and read, in a player's terms.
import codec
import json
import test_tabs { BrowserTab, css, open_tab, wait }

// The sound is off, since a test that makes any has to run in Chromium, which is far slower.
pub fn open_game(address: Str = "/", browser: Str = "tab") -> BrowserTab {
  tab = open_tab(address, browser)
  tab.store(:local, "is_muted", "true")
  tab
}

// `more` goes on with the selector, as in ".marked" or " .notch".
pub fn button_of(joint: Str, more: Str = "") -> Text { css(".joint[aria-label^='{joint}:']{more}") }

pub fn crack(tab: BrowserTab, joint: Str) { tab.click(button_of(joint)) }

pub fn tap_joint(tab: BrowserTab, joint: Str) {
  tab.tap(button_of(joint))
  wait(100ms)
}

pub fn bends(tab: BrowserTab) -> Text { tab.texts(css(".stage .bend")).join(" ") }

pub fn tags(tab: BrowserTab) -> Text { tab.texts(css(".stage .tag")).join(" ") }

// Each joint's limit, as in "2 stiff, 3, 3". The rings, labels and bandages have to agree.
pub fn limits(tab: BrowserTab) -> Text {
  var shown = List<Text>()
  for place in 1..=tab.count(css(".stage .joint")) {
    button = ".stage .joint:nth-of-type({place})"
    notches = tab.count(css("{button} .notch"))
    label = tab.attribute(css(button), "aria-label") else panic("a joint has no label")
    expect label.ends_with(", limit {notches}")
    is_stiff = label.contains(", stiff, ")
    expect tab.is_visible(css("{button}.stiff")) == is_stiff
    shown.push(if is_stiff { "{notches} stiff" } else { "{notches}" })
  }

  expect tab.count(css(".bandage")) == shown.count(limit => limit.ends_with("stiff"))
  shown.join(", ")
}

pub fn status(tab: BrowserTab) -> Text { tab.texts(css(".caption [role=status]")).join(" ") }

// The cracks so far, the par, and the joints that are in place.
pub fn tally(tab: BrowserTab) -> Text { tab.texts(css(".tally dd")).join(" ") }

pub fn title(tab: BrowserTab) -> Text { tab.texts(css(".panel h2")).join(" ") }

pub fn total(tab: BrowserTab) -> Text { tab.texts(css(".total")).join(" ") }

// The card, with its picture and its counts, and then the bends and the tags.
pub fn showing(tab: BrowserTab) -> List<Text> {
  tab.texts(css(".panel hgroup, .picture text")) + [tally(tab), bends(tab), tags(tab)]
}

pub fn is_sound_on(tab: BrowserTab) -> Bool {
  (tab.attribute("Sound", "aria-pressed") else panic("Sound has no state")) == "true"
}

pub fn choose(tab: BrowserTab, stretch: Str) {
  tab.click("Creatures")
  tab.click(css(".den .title", text: stretch))
}

pub fn play(tab: BrowserTab, stretch: Str, joints: [Str]) {
  choose(tab, stretch)
  for joint in joints { crack(tab, joint) }
}

pub fn deal(tab: BrowserTab, creature: Str) {
  tab.click("Creatures")
  tab.click("Random kinks for {creature}")
}

pub fn delete(tab: BrowserTab, stretch: Str, answer: Str = "Delete") {
  tab.click("Creatures")
  tab.click("Delete {stretch}")
  expect tab.has_text(css(".confirm"), "Delete “{stretch}”?")
  tab.click(css(".confirm button", text: answer))
  tab.click("Close")
}

// The rows of own stretches in the list of creatures, each with its stars.
pub fn own_list(tab: BrowserTab) -> List<Text> {
  tab.click("Creatures")
  var rows = tab.texts(css(".own li"))
  for i, edit row in rows {
    row.add(", {tab.count(css(".own li:nth-child({i + 1}) .earned"))} stars")
  }

  tab.click("Close")
  rows
}

// The stretches that the list of creatures shows as under way.
pub fn listed_under_way(tab: BrowserTab) -> List<Text> {
  tab.click("Creatures")
  titles = tab.texts(css(".den button:has(.under-way) .title"))
  tab.click("Close")
  titles
}

pub fn link_to(
  creature: Str,
  title: Str,
  picture: [Int],
  start: [Int],
  limits: List<Int>? = none,
) -> Text {
  sent = if limits is some(stiff) {
    json.fill(
      `{"creature":?,"title":?,"limits":?,"picture":?,"start":?}`,
      creature,
      title,
      stiff,
      picture,
      start,
    )
  } else {
    json.fill(`{"creature":?,"title":?,"picture":?,"start":?}`, creature, title, picture, start)
  }

  "/#stretch={codec.base64_url(sent)}"
}

// Belly and Neck finish it.
pub fn church_mouse() -> Text { link_to("hatchling", "Church mouse", [1, 1, 1], [-2, 1, 3]) }

pub const church_mouse_id = `own/["hatchling",[1,1,1],[-2,1,3]]`

// Pip, with his belly stiffened to 2. Neck, Tail, Belly, Neck and Belly finish it.
pub fn sore_belly() -> Text {
  link_to("hatchling", "Sore belly", [-2, -1, 0], [0, -2, 3], limits: some([2, 3, 3]))
}

// The copied link, without its site.
pub fn copy_link(tab: BrowserTab) -> Text {
  tab.click("Copy link")
  expect tab.is_visible("Link copied. Send it to a friend!")
  (site, fragment) = (tab.copied() else panic("nothing was copied")).cut_text("/#")
  expect site.starts_with("http")
  "/#{fragment else panic("the link has no fragment")}"
}

pub fn follow_hint(tab: BrowserTab) {
  tab.click("Hint")
  tab.click(css(".hinted"))
}

pub fn finish_by_hints(tab: BrowserTab) {
  while not tab.is_disabled("Hint") { follow_hint(tab) }
}

pub fn begin_making(tab: BrowserTab, creature: Str) {
  tab.click("Creatures")
  tab.click("Make your own for {creature}")
}

// Raises and lowers each joint until the picture has these bends.
pub fn pose(tab: BrowserTab, picture: [Int]) {
  for joint, shown in tab.texts(css(".stage .bend")) {
    change = picture[joint] - (shown.replace("−", "-").to_int() else panic("{shown} isn't a bend"))
    if change != 0 { tab.click(css(".stage .joint:nth-of-type({joint + 1})")) }
    for _ in 0..change.abs() {
      tab.click(
        css(if change > 0 { "[aria-label^=Raise]" } else { "[aria-label^=Lower]:not(.joint)" })
      )
    }
  }
}

pub fn readiness(tab: BrowserTab) -> Text { tab.texts(css(".readiness")).join(" ") }

// Returns the par that shows after each crack.
pub fn kink(tab: BrowserTab, joints: [Str]) -> List<Text> {
  var pars = List<Text>()
  for joint in joints {
    crack(tab, joint)
    pars.push(tab.texts(css(".tally dd"))[1])
  }

  pars
}

pub fn draft_for_pip(tab: BrowserTab, picture: [Int], joints: [Str]) {
  begin_making(tab, "Pip")
  pose(tab, picture)
  tab.click("Kink it up")
  _ = kink(tab, joints)
}

pub fn save(tab: BrowserTab, typed: Str) {
  tab.type("Title", typed)
  tab.click("Save")
}
