// Steps that the page tests share.
import json
import test_tabs { BrowserTab, css, open_tab }
import ./rules/reign { Reign }

pub fn assemble(tab: BrowserTab, deed: Str, timing: Str, day: Str) {
  tab.click(deed)
  tab.click(timing)
  tab.click(day)
}

pub fn promise(tab: BrowserTab, deed: Str, timing: Str, day: Str) {
  assemble(tab, deed, timing, day)
  tab.click("Seal the promise")
}

pub fn loyalties(tab: BrowserTab) -> Text { tab.texts(css(".loyalty")).join(" ") }

// Opens the page on a reign that's already under way.
pub fn resume(reign: Reign) -> BrowserTab {
  tab = open_tab("/")
  tab.store(:local, "reign", json.encode(reign))
  tab.reload()
  tab
}

// It's the 3rd of Spring, and both Hob's rain and Wren's dry wedding are due. Nobody is waiting.
pub fn wedding_morning() -> Reign {
  var reign = Reign(1)
  for petition in copy reign.audience { reign.seal(petition, petition.ask) }
  for _ in 0..2 {
    reign.play_day([])
    reign.pass_night()
    for petition in copy reign.audience { reign.refuse(petition) }
  }

  reign
}

pub fn play_day(tab: BrowserTab) {
  tab.click("Play the day")
  if tab.is_visible("Play it anyway") { tab.click("Play it anyway") }
}
