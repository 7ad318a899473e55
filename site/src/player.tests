// What page tests do and read, in a player's terms.
import test_tabs { BrowserTab, css }

pub fn crack(tab: BrowserTab, joint: Str) { tab.click(css(".joint[aria-label^='{joint}:']")) }

pub fn bends(tab: BrowserTab) -> Text { tab.texts(css(".stage .bend")).join(" ") }

pub fn tags(tab: BrowserTab) -> Text { tab.texts(css(".stage .tag")).join(" ") }

pub fn status(tab: BrowserTab) -> Text { tab.texts(css(".caption [role=status]")).join(" ") }
