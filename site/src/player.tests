// What page tests do and read, in a player's terms.
import test_tabs { BrowserTab, css, open_tab }

// The sound is off, since a test that makes any has to run in Chromium, which is far slower.
pub fn open_game() -> BrowserTab {
  tab = open_tab("/")
  tab.store(:local, "is_muted", "true")
  tab
}

pub fn crack(tab: BrowserTab, joint: Str) { tab.click(css(".joint[aria-label^='{joint}:']")) }

pub fn bends(tab: BrowserTab) -> Text { tab.texts(css(".stage .bend")).join(" ") }

pub fn tags(tab: BrowserTab) -> Text { tab.texts(css(".stage .tag")).join(" ") }

pub fn status(tab: BrowserTab) -> Text { tab.texts(css(".caption [role=status]")).join(" ") }

// The cracks so far, the par, and the joints that are in place.
pub fn tally(tab: BrowserTab) -> Text { tab.texts(css(".tally dd")).join(" ") }

pub fn title(tab: BrowserTab) -> Text { tab.texts(css(".panel h2")).join(" ") }

pub fn total(tab: BrowserTab) -> Text { tab.texts(css(".total")).join(" ") }

pub fn choose(tab: BrowserTab, stretch: Str) {
  tab.click("Creatures")
  tab.click(css(".den .title", text: stretch))
}
