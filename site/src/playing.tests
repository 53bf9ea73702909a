// Steps that the page tests share.
import test_tabs { BrowserTab, css }

pub fn assemble(tab: BrowserTab, deed: Str, timing: Str, day: Str) {
  tab.click(deed)
  tab.click(timing)
  tab.click(day)
}

pub fn promise(tab: BrowserTab, deed: Str, timing: Str, day: Str) {
  assemble(tab, deed, timing, day)
  tab.click("Seal the promise")
}

pub fn loyalties(tab: BrowserTab) -> Text { tab.texts(css(".loyalty")).join(" ") }
